# Notes

## Open questions
- **Should a repair look ahead for rule 18?** It chooses a spare for one gap at a time, by the ticket's order, so "could fill the same gap" means with the spares that are left by then. Say that an English and Welsh room and an English room both lack roots, and one English and one Welsh spare wouldn't be missed. The first room may get the English one, for having fewer pupils, and the second then takes one who is missed. Looking ahead would avoid that, but would leave the first room's English speakers with a Welsh expert.

## Rules that must always hold
These go by the devices that the relay believes are connected. A power cut takes up to 30 s to show.

1. Pupils who share a device are always in the same room.
2. Nobody is labeled an expert on a part that they didn't study. `READY`, sent from that part's study room, is what counts as having studied, and it's believed even if it comes at once. It counts for the pupils who are at the device then, so `ADD` at an expert's device gets `ERR not_studied`.
3. When the teacher mixes the rooms, each gets an expert on every part that has one connected. Covering every part comes before sharing a language.
4. A repair never takes a room's only expert on a part. Two experts on one device count as one. The expert who stays has to be connected, and heard from in the last 12 s.
5. A repair fills every gap that a spare expert can fill, and moves nobody else out of a mixed room. An expert is spare if their room has another on that part, and both have been heard from in the last 12 s. A room where nobody has been heard from in that time gets no spare until someone is.
6. The teacher is told exactly which rooms lack which parts.
7. Whoever enters a room gets its conversation so far, in order and once, and no device hears a room that it isn't in.
8. No pupil loses the part that they were studying to a mix, unless the teacher said `anyway`. So a plain `MIX` waits for a school that lost power while it was studying.
9. A plain `MIX` never counts on an expert who has been silent for 12 s.
10. `MIX anyway` always works once study has begun.
11. A removed device never gets back in, adds no message, and hears nothing that's said afterwards.
12. A teacher hears just the room that they're watching, each message once and in order, and never a room of another teacher's lesson.
13. A merge moves nobody but the closed room's devices, changes no role, and costs no other room an expert.
14. No pupil is ever on two devices, or twice on one. A pupil is a name in a school, whatever its case, and a removed device doesn't count.
15. Adding a pupil moves nobody, and changes no other device.
16. A message always carries the names of those who were at the device when it was said.
17. A device that keeps reading and sending its PINGs is never taken for silent, and one that loses power shows as away about 30 s after its last line.
18. A repair never takes a room's only expert on a part in its pupils' language when it could fill the same gap as well without doing so. A spare who doesn't speak that room's language doesn't fill it as well as one who does.
19. A mix never leaves a language whose own connected experts cover every part without a room where they do. It may share that room, and a part that nobody connected can teach doesn't count.

## Other rules
- A device has one language, and all its pupils study the same part. The relay shares the parts evenly among each school's speakers of a language. They're even across the whole language too when study begins, though latecomers can tip that a little. A school with very few speakers of each language may still get mostly one part.
- A study room starts with up to 5 devices, and latecomers may fill it to 8. A device studies alone if nobody else has its part and language.
- A device that isn't ready at a `MIX anyway`, has no part when the rooms are mixed, or joins after that, is a listener for the rest of the lesson.
- A mix makes as many rooms as the scarcest part has experts, or as few as half that, so as to keep enough spares to make up for any one school, and to split up no language whose own experts cover every part. So if very few are ready, the rooms are very large. It never makes so many that they average fewer devices than there are parts. A part that nobody connected can teach doesn't stop a mix, and is reported as lacking.
- A mix tries to teach everyone in their own language, if its experts cover every part. A small language may still share a room with a larger one, with its own experts. An expert may be sent to a room that speaks another language, and the teacher is told of no gap there.
- If rule 19 needs a language gathered, it goes to the room with most of its speakers, leaving aside the one room that each other such language is relying on, unless that's all of them. Its listeners and spare experts go too, so that room may be larger than the rest.
- A repair runs once nobody has come or gone for 15 s, and within about a minute in any case. A merge or a removal counts as coming or going, even if it's only of devices that are away. While a device has missed its PING, it's tried again every second, during study or while a gap is left. The teacher is told of a gap as soon as it's known.
- A repair goes by silence, and doesn't ask a device whether it has power. So an expert who lost power in the last 12 s can still be counted on. The room then lacks the part, as if the power had failed just after the move, and the teacher is told.
- A repair never merges rooms by itself. Where there's no spare expert the gap stays, and the teacher may merge rooms or mix again. Until then, a pupil whose whole room has gone stays there alone.
- Spares go first to rooms that speak their language, and among those to the rooms that lack least. Of the spares that could go, a repair prefers one whose room keeps another expert on that part in the spare's language, connected and heard from in the last 12 s, or has nobody else connected who speaks it. Only then does it go by fewest pupils. If there's no such spare, the gap is still filled.
- During study, a repair switches a student to a part that nobody is left on, if their own part has someone else, and moves a student who is alone to another room on their part and language, if one has space. It never moves an expert. A device that has been silent for 12 s isn't moved either, and doesn't count as that someone else, or as company.
- A room with nobody connected isn't reported as lacking anything.
- A device that comes back returns to its room. If the rooms were formed while it was away, or a merge closed its own, it's placed as a latecomer.
- An expert who missed the mix, or lost their room to a merge, comes back to a room that lacks their part, if there is one where someone has been heard from in the last 12 s, whatever its language.
- A latecomer isn't put in a room where everyone has been silent for 12 s, unless the rooms are mixed and all are like that.
- Spaces and tabs at either end of a message are dropped. A message that's only a direction mark is accepted.
- A message goes to the room that its device is in when it arrives. A device that's moved isn't sent the rest of its old room's messages.
- A device that's behind may get a reply before older news. Part of a line doesn't count as hearing from it. If it lets 256 KB of replies pile up (some 50,000 PONGs), its next lines wait until it reads them, and it's silent meanwhile.
- A device that's dropped for taking in nothing gets no `BYE`. It's away like any other, and can `RESUME`.
- A teacher's reply comes after all their earlier news, other than messages. If they let 8 MB of replies and news pile up, their next commands wait until they read it.
- `WATCH none` gets just `OK`, even if no room was being watched. A `WATCH` of the room that's being watched starts it again from its first message. What a watch hadn't yet sent when it ended isn't sent.
- A mix may skip a room's number, as when nobody is connected. The lesson hasn't had that room, so it can't be watched. A room's number is written in digits alone, like a device's, so `WATCH -1` gets `ERR bad_line`.
- A teacher has one allowance for a lesson, over all their connections. `TELL all` is accepted, and counts, even if no room is open. As with `SAY`, `bad_text` and `full` come before the other refusals.
- A merge takes no account of language or of a room's size, and moves a connected device even if it's silent.
- Anyone with the school's code may join under any free name, and a device may add any.
- An `ADD` leaves the device's role as it was. Like any line, it counts as hearing from the device, even if it's refused. Several in quick succession may be told as one `HERE` or `DEVICE` line, with all the names.
- Each of a teacher's open connections gets `REMOVED`, and a later sign-in doesn't. A device that's removed while away has already been `GONE`, so its room isn't told again. One that has stopped reading is out at once, though its connection may take up to 30 s to close.
- A lesson, its codes and its keys last until the teacher ends it, relinks that school or removes that device, even while the teacher is away. Lessons live in memory, and a restart ends them.
