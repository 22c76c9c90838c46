# Reviews

## 2027-01-08, at 8619f5d
I ran the built relay over real connections. Nothing went wrong with odd text and numbers, the 2,048-byte edge, lines cut short, wrong codes, keys and tokens, or a restart. Nor with 1,000 random mixes, or 120 lessons at once in which a school hung up or went silent and then came back, checked against a separate model of coverage, `GAPS`, moves and replay. With 2,000 devices (in 950 rooms, in 2,000 languages, in one room, and with a teacher's whole allowance sent by `TELL all`), nobody was dropped.

### Bugs, worst first
1. **A slow device is cut off while it's reading and sending PINGs, and again each time that it comes back.**
   - *Input:* `OPEN roots leaves`, 8 devices, `STUDY`, `READY roots` from device 1, and `MIX anyway`, which makes one room. Each device says 50 messages of 1,000 bytes. Device 1 hangs up, sends `RESUME`, reads steadily at 4,000 bytes a second, and sends `PING` every 10 s. It's on loopback with the default socket options, as the end of a local TLS tunnel would be.
   - *Right answer:* it stays online, and has all 400 messages after about 100 s. Whoever enters a room gets its conversation (SPEC.md, and rule 7 in NOTES.md). README.md drops a device only after 30 s of silence, and NOTES.md excuses only one that stops reading.
   - *What it did:* after 31 s the teacher saw it `away`, with `GAPS 3:roots,leaves`. Its connection was reset after 127 messages, with no `PONG` or `BYE`. The next `RESUME` started from the first message, and ended at the same place.
   - *Nearby:* it got through with 300 messages, at 4,200 bytes a second, or with small segments and a small receive buffer. With 600 messages at 7,000 bytes a second it stayed connected, but a plain `MIX` at 15 s got `ERR unheard`, though that expert had sent `PING` at 10 s.
2. **README.md's `dial` fails if the first line takes over 10 s to type.**
   - *Input:* paste `dial`, run it, wait 12 s, and enter `TEACH` with the right token. Opening three terminals and copying a token or a code, as README.md says to, can easily take that long.
   - *Right answer:* `OK`, as it is after a wait of 1 s. The relay allows 30 s for the first line.
   - *What it did:* it printed `ERR bad_line` before anything was entered, and never signed in.
3. **A silent device counts as a lone student's company.** This costs only a wait.
   - *Input:* `OPEN roots leaves`, 12 devices with one school and language, and `STUDY`. Room 1 has devices 1, 5 and 9. Device 9 hangs up, and device 5 goes silent at the same moment.
   - *Right answer:* the repair at 15 s moves device 1 to room 2, as it does if both hang up. NOTES.md says that a device that has been silent for 12 s doesn't count as company.
   - *What it did:* it left device 1 alone until 45 s.

### For the owner to decide
I saw each of these. README.md or NOTES.md allows it or names the gap, but it could hurt a user.

- **A repair can take a room's only expert in its pupils' language.** With parts `roots leaves`, join six `en` devices from oak, six from elm, and two `cy` from oak, each with two pupils except device 7, which has one. All get ready, and `MIX` gives room 10 the devices 2, 7, 12, 13 and 14. When device 5 hangs up, the repair takes device 7, which leaves room 10's English speakers with only a Welsh expert on roots. It reports `GAPS none`. Rooms 7 and 8 each had two English experts on roots. Should a spare have to leave behind an expert in the same language, where there's a choice?
- **A repair can take a room's only live expert, after a power cut in the last 12 s.** Room 4 had two experts on roots (devices 1 and 3), and room 5 lost its own. Device 1 went silent 4 s before the repair, which moved device 3 to room 5. The teacher saw `GAPS none`, and `GAPS 4:roots` 26 s later. SPEC.md says "never".
- **Nobody can be added to an expert's device.** `ADD` gets `ERR not_studied`, so after a plain `MIX` it usually works on no device. This is the open question in NOTES.md.
- **One pupil can be on two devices, or pass for another.** One school took both `Işık` and `IŞIK`, and both `İpek` and `ipek`, though rule 14 says "whatever its case". It also took `ann` and `ann` followed by a zero-width space (U+200B), which look the same in every line.
- **Some ordinary text is refused.** `SAY` gets `ERR bad_text` for a tab, or for a right-to-left mark (U+200F), which Hebrew and Arabic text may contain.
