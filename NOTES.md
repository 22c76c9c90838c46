# Notes

## Rules that must always hold
These go by the devices that the relay believes are connected. A connected device is *overdue* once it has sent no line for 12 s, and *responsive* until then.

1. Pupils who share a device are always in the same room, and no pupil is ever on two devices, or twice on one. A pupil is a name in a school, whatever its case, and a removed device doesn't count.
2. Nobody is labeled an expert on a part that they didn't study. `READY`, sent from that part's study room, is what counts as having studied, and it's believed even if it comes at once. It counts only for the pupils who are at the device then.
3. A mix gives each room an expert on every part that anyone connected can teach, which comes before sharing a language. A language whose own connected experts cover those parts gets a room where they do, though it may share that room.
4. A plain `MIX` never costs a pupil the part that they were studying, even if they're away, and never counts on an overdue expert. `MIX anyway` may do both, and always works once study has begun.
5. A repair only takes a *spare*, which is a responsive expert whose room has another on that part, also responsive. Two experts on one device count as one. Nor does it take a room's only expert on a part in its pupils' language, if another spare could fill that gap as well without doing so. One who doesn't speak the language of the room with the gap doesn't fill it as well as one who does. This goes one gap at a time, by the spares that are left: a repair doesn't look ahead.
6. A repair fills every gap that a spare can fill, and moves nobody else out of a mixed room. A room where everyone is overdue gets no spare until someone there is responsive.
7. The teacher is told exactly which rooms lack which parts.
8. Whoever enters or watches a room gets its conversation so far, in order and once. A device hears only the room that it's in, and a teacher only the one that they're watching, in their own lesson.
9. A message always carries the names of those who were at the device when it was said.
10. A removed device never gets back in, adds no message, and hears nothing that's said afterwards.
11. A merge moves nobody but the closed room's devices, changes no role, and costs no other room an expert.
12. Adding a pupil moves nobody, and changes no other device.
13. A device that loses power shows as away about 30 s after its last line, and one that keeps reading and sending its PINGs is never taken for overdue or silent. The exception is a device that lets 256 KB of replies pile up (some 50,000 PONGs). Its next lines wait until it reads them, and it isn't heard from meanwhile.

## Other rules
### Studying
- The relay shares the parts evenly among each school's speakers of a language. They're even across the whole language too when study begins, though latecomers can tip that a little. A school with very few speakers of each language may still get mostly one part.
- A study room starts with up to 5 devices, and latecomers may fill it to 8. A device studies alone if no room on its part and language has space.

### Mixing and merging
- A device that has no part when the rooms are mixed, or joins after that, is a listener for the rest of the lesson.
- A mix makes as many rooms as the scarcest part has experts, or as few as half that, so as to keep enough spares to make up for any one school, and to split up no language whose own experts cover every part. It never makes so many that they average fewer devices than there are parts.
- A part that nobody connected can teach doesn't stop a mix, and is reported as lacking.
- A mix tries to teach everyone in their own language, if its experts cover every part.
- If rule 3 needs a language gathered, it goes to the room with most of its speakers, leaving aside the one room that each other such language is relying on, unless that's all of them. Its listeners and spare experts go too, so that room may be larger than the rest.
- A mix may skip a room's number, as when nobody is connected. The lesson hasn't had that room, so it can't be watched.
- A merge takes no account of language or of a room's size, and moves a connected device even if it's overdue.

### Repairs
- A repair runs once nobody has come or gone for 15 s, and within about a minute in any case. A merge or a removal counts as coming or going, even if it's only of devices that are away. While a device is overdue, the repair is tried again every second, during study or while a gap is left.
- Where there's no spare, a pupil whose whole room has gone stays there alone until the teacher merges or mixes.
- Spares go first to rooms that speak their language, and among those to the rooms that lack least. Of the spares that could go, a repair prefers one whose room keeps another responsive expert on that part in the spare's language, or has nobody else connected who speaks it. Only then does it go by fewest pupils.
- During study, a repair switches a student to a part that nobody connected is left on, if someone else who is responsive stays on their own part. It moves a student who is alone to another room on their part and language, if one has space and someone responsive. It never moves an expert then.
- A student isn't alone until their last roommate is away. So one who has lost power keeps them waiting, for about 45 s in all.

### Latecomers
- A device that was away when the rooms were formed comes back as a latecomer.
- An expert who comes back without a room goes to one that lacks their part, if someone there is responsive, whatever its language.
- A latecomer isn't put in a room where everyone is overdue, unless the rooms are mixed and all are like that.

### Lines and connections
- A message goes to the room that its device is in when it arrives. A device that's moved isn't sent the rest of its old room's messages.
- A device that's behind may get a reply before older news.
- A teacher's reply comes after all their earlier news, other than messages. If they let 8 MB of replies and news pile up, their next commands wait until they read it.
- `WATCH none` gets just `OK`, even if no room was being watched. A `WATCH` of the room that's being watched starts it again from its first message. What a watch hadn't yet sent when it ended isn't sent.
- A room's or a device's number is written in digits alone, so `WATCH -1` gets `ERR bad_line`.
- `TELL all` is accepted, and counts against the allowance, even if no room is open. For `TELL` and `SAY`, `bad_text` and `full` come before the other refusals.
- Several `ADD`s in quick succession may be told as one `HERE` or `DEVICE` line, with all the names.
- A device that's removed while away has already been `GONE`, so its room isn't told again. One that has stopped reading is out at once, though its connection may take up to 30 s to close.
