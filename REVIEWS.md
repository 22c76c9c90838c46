# Reviews

## 2027-01-08, at 8619f5d
I ran the built relay over real connections. Nothing went wrong with odd text and numbers, the 2,048-byte edge, lines cut short, wrong codes, keys and tokens, or a restart. Nor with 1,000 random mixes, or 120 lessons at once in which a school hung up or went silent and then came back, checked against a separate model of coverage, `GAPS`, moves and replay. With 2,000 devices (in 950 rooms, in 2,000 languages, in one room, and with a teacher's whole allowance sent by `TELL all`), nobody was dropped.

### Bugs, worst first
1. **A slow device is cut off while it's reading and sending PINGs, and again each time that it comes back.**
   - *Input:* `OPEN roots leaves`, 8 devices, `STUDY`, `READY roots` from device 1, and `MIX anyway`, which makes one room. Each device says 50 messages of 1,000 bytes. Device 1 hangs up, sends `RESUME`, reads steadily at 4,000 bytes a second, and sends `PING` every 10 s. It's on loopback with the default socket options, as the end of a local TLS tunnel would be.
   - *Right answer:* it stays online, and has all 400 messages after about 100 s. Whoever enters a room gets its conversation (SPEC.md, and rule 7 in NOTES.md). README.md drops a device only after 30 s of silence, and NOTES.md excuses only one that stops reading.
   - *What it did:* after 31 s the teacher saw it `away`, with `GAPS 3:roots,leaves`. Its connection was reset after 127 messages, with no `PONG` or `BYE`. The next `RESUME` started from the first message, and ended at the same place.
   - *Nearby:* it got through with 300 messages, at 4,200 bytes a second, or with small segments and a small receive buffer. With 600 messages at 7,000 bytes a second it stayed connected, but a plain `MIX` at 15 s got `ERR unheard`, though that expert had sent `PING` at 10 s.
2. **README.md's `dial` fails if the first line takes over 10 s to type.**
   - *Input:* paste `dial`, run it, wait 12 s, and enter `TEACH` with the right token. Opening three terminals and copying a token or a code, as README.md says to, can easily take that long.
   - *Right answer:* `OK`, as it is after a wait of 1 s. The relay allows 30 s for the first line.
   - *What it did:* it printed `ERR bad_line` before anything was entered, and never signed in.
3. **A silent device counts as a lone student's company.** This costs only a wait.
   - *Input:* `OPEN roots leaves`, 12 devices with one school and language, and `STUDY`. Room 1 has devices 1, 5 and 9. Device 9 hangs up, and device 5 goes silent at the same moment.
   - *Right answer:* the repair at 15 s moves device 1 to room 2, as it does if both hang up. NOTES.md says that a device that has been silent for 12 s doesn't count as company.
   - *What it did:* it left device 1 alone until 45 s.

### For the owner to decide
I saw each of these. README.md or NOTES.md allows it or names the gap, but it could hurt a user.

- **A repair can take a room's only expert in its pupils' language.** With parts `roots leaves`, join six `en` devices from oak, six from elm, and two `cy` from oak, each with two pupils except device 7, which has one. All get ready, and `MIX` gives room 10 the devices 2, 7, 12, 13 and 14. When device 5 hangs up, the repair takes device 7, which leaves room 10's English speakers with only a Welsh expert on roots. It reports `GAPS none`. Rooms 7 and 8 each had two English experts on roots. Should a spare have to leave behind an expert in the same language, where there's a choice?
- **A repair can take a room's only live expert, after a power cut in the last 12 s.** Room 4 had two experts on roots (devices 1 and 3), and room 5 lost its own. Device 1 went silent 4 s before the repair, which moved device 3 to room 5. The teacher saw `GAPS none`, and `GAPS 4:roots` 26 s later. SPEC.md says "never".
- **Nobody can be added to an expert's device.** `ADD` gets `ERR not_studied`, so after a plain `MIX` it usually works on no device. This is the open question in NOTES.md.
- **One pupil can be on two devices, or pass for another.** One school took both `Işık` and `IŞIK`, and both `İpek` and `ipek`, though rule 14 says "whatever its case". It also took `ann` and `ann` followed by a zero-width space (U+200B), which look the same in every line.
- **Some ordinary text is refused.** `SAY` gets `ERR bad_text` for a tab, or for a right-to-left mark (U+200F), which Hebrew and Arabic text may contain.

## 2027-01-08, a second look, at 7b83d23
The code hasn't changed since the review above, so its findings stand. I ran the built relay over real connections, looking where that one didn't. Nothing went wrong with 2,000 devices each saying its whole allowance (as 124,000 long messages, or 4 million short ones), or talking for 70 s in one room. Nor with 20 devices flooding `READY`, 400 silent or trickling strangers at a full relay, a relay that was frozen for 35 s, or `TELL all` followed at once by `MIX` or `END`. I also checked 10,000 random mixes for language, and watched rooms as a teacher on a slow link.

### Bugs, worst first
1. **On a slow link, a `WATCH` holds up the teacher's replies, commands and `GAPS`.**
   - *Input:* `OPEN roots leaves`, 8 devices, `STUDY`, `READY` from devices 1 and 2, and `MIX anyway`, which makes room 3. Each device says 50 messages of 1,000 bytes. The teacher reads steadily at 10,000 bytes a second (loopback, default socket options) and sends `WATCH 3`. A second later they send `REMOVE 8`, and device 1, the only expert on roots, hangs up.
   - *Right answer:* `OK` and `GAPS 3:roots` within a few seconds, among the `PAST` lines. README.md says "Replies and other news don't wait for a long one to finish", and NOTES.md that the teacher is told of a gap as soon as it's known.
   - *What it did:* both came 39 s late, after 391 of the 400 messages. Device 8 stayed in the lesson for 13 s after the `REMOVE` was sent. The teacher's other connection saw the gap at once.
   - *Nearby:* with 200 messages, the reply came after the last of them. The wait was 7 s at 50,000 bytes a second and 99 s at 4,000, in longer conversations. With an 8 KB receive buffer and 1,400-byte segments it was still 15 s, so it isn't just the client's buffer.
2. **A mix splits up a language whose own experts cover every part, with no need to.**
   - *Input:* `OPEN roots leaves`. From one school, with a pupil each, devices 1 and 2 join in `en`, 3 and 4 in `cy`, and 5 to 7 in `fr`. `STUDY`, `READY` from 1 to 5, and `MIX anyway`.
   - *Right answer:* 3 and 4 stay together, since they're the Welsh experts on roots and on leaves. The rooms 1, 2 and 3 to 7 would cover every part too, and teach nobody else any worse. NOTES.md says that a mix tries to teach such a language in that language, and that a small one shares a room "with its own experts". It lets an expert be sent to another language's room, but here no room needed them apart.
   - *What it did:* room 8 got 1, 2 and 3, and room 7 got 4 to 7, with `GAPS none`. Neither Welsh pupil has anyone to teach, or to learn from, in Welsh.
   - *Nearby:* a language that covered every part was left with no room where it did in 25 of 1,779 random lessons with some devices unready, and in 2 of 4,221 with a plain `MIX`. That leaves out mixes that made more rooms to keep them small.

### For the owner to decide
I saw each of these. README.md or NOTES.md allows it or names the gap, but it could hurt a user.

- **A 20 s outage can cost another pupil their part for good.** Devices 1 and 3 studied roots, and 2 spoke about leaves, got ready, and hung up for 20 s. The repair switched 3 to leaves, in a new room with none of that conversation, though SPEC.md gives newcomers the conversation so far. It only got that once 2 was back and a second repair had run. It was never switched back, its `READY roots` got `ERR not_studied`, and it held up the `MIX`.
- **A plain `MIX` goes ahead while most of the experts are away.** Of 42 ready devices, one school's 40 hung up, a second before the `MIX`, and resumed just after it. All 42 ended up in one room, with `GAPS none`. Another `MIX` is the only cure.
- **`ERR unheard` doesn't say which device, and may never clear.** An expert that sent one byte of an unfinished line every 20 s stayed `online`, and had every plain `MIX` refused for the 80 s that I tried. No line shows the teacher whom to ask or to `REMOVE`.
- **A pupil can speak under an absent classmate's name, and lock them out.** After device 1's `ADD gus`, its messages carried his name, and his own `JOIN` got `ERR name_taken`. An `ADD`, even a mistyped one, can only be undone by removing the device.
- **A `MIX` that's sent twice ends every room's conversation.** The second got `OK` and put the same devices together in a new, empty room. A teacher who missed the first reply could well send it again.
- **A latecomer can study alone beside a full room.** With 10 devices at `STUDY` and 8 more after it, all in one language, the rooms had 8, 8, 1 and 1, and the repair left them so.
- **Ctrl-D in README.md's `dial` doesn't hang up at once.** The teacher saw the device go 9 s later.
