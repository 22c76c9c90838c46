# Jigsaw classroom rooms
A relay for a jigsaw lesson across several schools. Pupils dial in, alone or sharing a device, and study one part of the lesson in a room that speaks their language. At the teacher's signal they're regrouped, so that each room has an expert on every part. If a school loses power, the relay moves spare experts into the gaps, gives them the conversation so far, and tells the teacher what's still lacking. The teacher can read every room, speak to it, merge rooms and put a device out.

## Running it
    stet build
    export TOKEN=$(head -c 16 /dev/urandom | od -An -tx1 | tr -d ' \n'); echo $TOKEN
    TEACHERS=kim:$TOKEN tmp/main --listen 127.0.0.1:9000

TEACHERS lists `name:token` pairs, with commas between them. Lessons are kept in memory. The protocol isn't encrypted, so carry it between schools in a VPN or a TLS tunnel.

To take part by hand, paste this into Bash, and run `dial` in one terminal for each teacher or device:

    dial() (
      exec 3<>/dev/tcp/127.0.0.1/9000
      trap 'kill $(jobs -p)' EXIT
      grep --line-buffered -v '^PONG' <&3 &
      while sleep 10; do echo PING; done >&3 &
      cat >&3
    )

Then type these, with the token from above and the code that LINK returns:

| Teacher | First device | Second device |
|-|-|-|
| `TEACH token` | | |
| `OPEN roots leaves` | | |
| `LINK oak` | `JOIN code en ann bo` | `JOIN code en cy` |
| `STUDY` | `READY roots` | `READY leaves` |
| `MIX` | `SAY Roots take up water.` | Hang up with Ctrl-D |

The teacher sees `GAPS none`, and then `GAPS 3:leaves`.

## The protocol
It's lines of UTF-8 over TCP. Each command gets one reply, in order: `OK …`, `PONG`, or `ERR reason` ([src/refusal.stet](src/refusal.stet) explains each). News can arrive between replies. The first line says who is calling, and if it's refused, the connection closes.

| First line | Reply | |
|-|-|-|
| `TEACH token` | `OK` | Signs a teacher in |
| `JOIN code language pupil…` | `OK device key` | Adds a device and its pupils to the school with that code |
| `RESUME key` | `OK device key` | Brings a device back, with its room and its role |

| A teacher sends | |
|-|-|
| `OPEN part part…` | Opens a lesson. A teacher has one at a time |
| `LINK school` | Replies `OK code`, for that school's pupils to join with |
| `RELINK school` | Replies `OK code` with a new code, which `LINK` gives from then on. The old one gets `ERR denied`, and devices that have joined keep their places and keys. A school that isn't linked gets `ERR no_school` |
| `STUDY` | Shares out the parts, and forms the study rooms |
| `MIX` | Forms mixed rooms, or new ones. It [may be refused](#when-a-mix-is-refused) |
| `MIX anyway` | The same, whatever holds up a plain `MIX`. Whoever isn't ready becomes a listener for good, even if they're away |
| `KEY device` | Replies `OK key`, for a device that has lost its own |
| `WATCH room` | Shows a room's conversation, and follows it. It takes any room that the lesson has had, even a study room after the mix, or else gets `ERR no_room`. Each connection watches one room, until its next accepted `WATCH` or the lesson's end |
| `WATCH none` | Stops watching |
| `TELL room text`, or `TELL all text` | Adds a message to an open room's conversation, or once to every open room's. It gets `ERR wrong_phase` in the lobby, and otherwise `ERR no_room` if the room isn't open |
| `MERGE from into` | Closes a mixed room, and [moves its devices](#merging-rooms) to another |
| `REMOVE device` | [Puts a device out](#removing-a-device) for good |
| `END` | Ends the lesson, and forgets it |
| `PING` | Optional for a teacher |

A room is *open* while any device, connected or away, belongs to it. A command that's refused changes nothing.

| A teacher is told | |
|-|-|
| `LESSON phase parts` | The phase is `lobby`, `study` or `mixed` |
| `DEVICE device school pupils language role room presence` | For each device at sign-in, and whenever it changes. The room is `-` if it has none, and the presence is `online` or `away` |
| `REMOVED device` | There will be no more DEVICE lines for it. A later sign-in doesn't mention it at all |
| `GAPS 5:leaves 7:roots,stem`, or `GAPS none` | Every part that each mixed room lacks. It follows each change, and replaces the last report |
| `WATCHING room` | That room's whole conversation follows as `PAST` lines, and then each new message as `SAID`. Replies and other news [don't wait](#slow-links) for a long one to finish |
| `ENDED` | The lesson is over |

**The teacher can read every room,** including all that was said before they looked. Pupils aren't told when the teacher is watching.

| A device sends | |
|-|-|
| `SAY text` | Speaks to its room |
| `READY part` | Its pupils have studied the part that they were given, and become its experts |
| `ADD pupil` | [Seats a late pupil](#adding-a-pupil) at this device |
| `PING` | **Send this every 10 s.** After 12 s of silence a repair doesn't count on a device, and an expert holds up a plain `MIX`. After 30 s without a line it's taken to have lost power |

| A device is told | |
|-|-|
| `ROOM room study part`, or `ROOM room mixed` | It has entered a room, and should forget the last one's members |
| `HERE device school pupils language role` | A device is in the room, or has a new role or another pupil |
| `GONE device` | It has left the room |
| `PAST device school pupils text` | A message from before this device entered |
| `SAID device school pupils text` | A new message, which may be its own. The teacher's is `SAID 0 - teacher text`, and likewise for `PAST` |

A role is `listener`, `student:part` or `expert:part`. Before the relay hangs up, it may send `BYE` with `ended`, `removed`, `replaced`, `silent`, `too_long`, `full` or `shutdown`.

A client's line may have 2,048 bytes, and a name 64, with no space, comma or colon. The relay's own lines can be longer. A message may have tabs inside it, and the direction marks U+200E, U+200F and U+061C anywhere, though a name may not. Any other character that controls a screen or the direction of text gets `ERR bad_text`. A lesson may have 16 parts and 20 schools, a school 100 devices, and a device 8 pupils. Each device may say 128 KB in a lesson, counting 64 bytes extra for each message. So may the teacher, whose `TELL all` counts once. [NOTES.md](NOTES.md) says how rooms are chosen, and when they're repaired.

## Slow links
A device's lines count as hearing from it, and take effect within 2 s, however much it has yet to be sent. One that reads 2,000 bytes a second or more, and sends its PINGs, stays online. **One that takes in nothing for two minutes is dropped,** PINGs or not. The relay only sees what a client's machine takes in, so the two minutes start once that machine's own buffer is full, and a very slow reader behind a buffer of several megabytes can look as if it has stopped. The two minutes apply to a teacher's connection too.

A teacher's commands take effect within 2 s, even during a `WATCH`. Replies and other news wait behind no more than about 48 KB of conversation, beyond what the teacher's own machine has already taken in.

## When a MIX is refused
A refused `MIX` changes nothing, so it's safe to try again. The reply gives the first of these reasons that applies.

| Reply | Why | What to do |
|-|-|-|
| `ERR not_ready` | A connected device is still `student:part` | Wait for its pupils to send `READY`. If it has lost power, it shows as `away` within 30 s |
| `ERR student_away` | A device that's `away` is still `student:part` | Find it in the DEVICE lines, and ask its school. Wait for it to come back and get ready (`KEY` replaces a lost key). If it won't be back, `REMOVE` it, or send `MIX anyway` |
| `ERR unheard` | A connected expert has been silent for 12 s, and may have lost power | Try again in a few seconds. It clears once each such device is heard from, or shows as `away`, which takes about 18 s more after a power cut |

These apply to a later mix too. A silent listener holds nothing up, and nor does a device that's away as an expert, or that was never given a part.

`MIX anyway` overrides all three at once, so it counts on silent experts too. If gaps show soon afterwards, send a plain `MIX` for new rooms.

**A power cut in the last 12 s can't be seen.** A plain `MIX` in that time still counts on the experts that it took, and the gaps are reported up to 30 s after the cut.

## Merging rooms
When a repair has no spares, `MERGE from into` can make one whole room out of two, and every other room keeps its conversation. The connected devices of `from` move to `into` with their roles, and get its conversation. Those that are away lose their room, and come back as if they had missed the mix. What was said in `from` isn't carried over, though the teacher can still `WATCH` it. `GAPS` is right at once, and a repair follows about 15 s later.

| Reply, the first that applies | Why |
|-|-|
| `ERR wrong_phase` | The rooms aren't mixed yet |
| `ERR no_room` | One of the two isn't open |
| `ERR repeated` | They're the same room |
| `ERR unheard` | Nobody connected in `into` has been heard from in the last 12 s. Try merging the other way |

## Adding a pupil
`ADD pupil` works in any phase, unless the device is already an expert. It puts one name at the end of the device's pupils. The device keeps its number, key, language, room, role and what's left of its allowance. It doesn't count as coming or going, so it neither starts a repair nor delays one. The teacher gets a new `DEVICE` line, and each connected device in its room, itself included, gets a new `HERE` line. Its later messages carry the longer list of names, and its earlier ones keep the names that they were said under. The name is taken until the device is removed.

| Reply, the first that applies | Why |
|-|-|
| `ERR bad_line` | It takes exactly one name |
| `ERR bad_name` | That isn't a valid name |
| `ERR too_many` | The device has 8 pupils already |
| `ERR name_taken` | The name is on one of the school's devices, this one or another, connected or away |
| `ERR not_studied` | The device is already an expert, and the pupil would be labeled one without having studied. They can sit at a student's or a listener's device, or `JOIN` on another |

## Removing a device
`REMOVE device` works in any phase, whether the device is connected or away. It gets `BYE removed` and is hung up on, and its room sees `GONE`. From then on its key gets `ERR denied`, and `KEY` or `REMOVE` for it gets `ERR no_device`. It no longer counts in sharing out parts, a mix, a repair or `GAPS`, and holds up no `MIX`. A repair follows, as when a device leaves. What it said stays, under its own name.

Its pupils' names and its place in the school are free again, and whoever joins with them is a new device that has studied nothing. To stop them from joining again, send `RELINK school` first.

## What's proved
These limits apply to all the rules below.
- **The relay can only go by what it hears.** A device counts as "connected" for up to 30 s after a power cut. It's "overdue" once the relay has read no line from it for 12 s. Noting when each device was heard from is only tested.
- **An expert counts in any language.** A room that "has an expert" may have one that its pupils can't understand. A mix or a repair can leave it so, within the two rules on language below, and `GAPS` doesn't show it.
- **What to send is proved, and delivering it is only tested.**
- **It isn't proved that a command finishes,** or that it's read correctly and handed to the right rule and lesson. That's only tested.

**Seats** ([src/seating.stet](src/seating.stet), which alone can move a device or change its role)
- A device's pupils change only by `ADD`, and rooms are given only to whole devices.
- Once study has begun, every connected device has a room. No room's number is used again in a lesson.
- A study room has one part and one language, and keeps them.
- A device becomes an expert only by sending `READY` in a study room, and only on that room's part. The relay takes its word for it. Its pupils never change while it's an expert.
- Only a mix, a merge, a repair or its own removal takes a device out of its room. Joining, leaving, coming back, getting ready and being removed change no other device.
- A device that had a room comes back to it with the same role, unless there has been a mix since, or a merge has closed that room.
- Straight after a mix, each room with someone connected has an expert on every part that anyone connected can teach.
- Straight after a mix, a language whose own connected experts cover all those parts has a room where they do.
- A repair never takes a room's only expert on a part, and during study it never takes the last device off a part. It doesn't count on an overdue device to stay behind, but it may count on one that lost power in the last 12 s.
- No move in a repair takes a room's only expert on a part in a language that someone else there speaks, if another spare could fill that gap as well without doing so. One who doesn't speak the gap's room's language isn't as good as one who does. Each move is judged by the spares that are left at the time.
- A repair never moves an overdue device, and sends nobody to a room where everyone is overdue. A latecomer is only put in such a room if everyone in every room is overdue.
- An expert who missed the mix comes back to a room that lacks their part, if there's one with someone connected who isn't overdue.
- In mixed rooms, a repair moves only experts, and just one for each gap that it fills.
- A repair leaves a gap only if everyone in that room is overdue, or there's no spare. There's a spare when some room has two experts on the part, both connected and neither overdue.

**Pupils** ([src/lesson.stet](src/lesson.stet) and [src/state.stet](src/state.stet))
- In a lesson, no name is ever on two of a school's devices, or twice on one, leaving aside removed devices. Which spellings count as one name isn't proved: `Zoë` and `ZOË` do, but `Işık` and `IŞIK` don't, and nor do two that differ by a zero-width space.
- An `ADD` puts the name at the end of the sender's own pupils. It moves nobody, changes no role and no other device, and neither starts a repair nor delays one.
- An `ADD` of a valid name is refused only if the device is full, the name is taken, or the device is an expert. The reply gives the first that applies, and the lesson stays as it was.

**The teacher's MIX** ([src/state.stet](src/state.stet) and [src/lesson.stet](src/lesson.stet))
- A plain `MIX` never turns a student or an expert into a listener, whether they're connected or away. It only goes ahead if no expert is overdue.
- Once study has begun, a plain `MIX` is refused only for [these three reasons](#when-a-mix-is-refused). The reply gives the first that applies, and the lesson stays as it was.
- Once study has begun, `MIX anyway` is never refused. It's the only way to mix the rooms without the checks on a plain `MIX`.

**Stepping in** ([src/seating.stet](src/seating.stet), [src/state.stet](src/state.stet) and [src/lesson.stet](src/lesson.stet))
- A merge moves the closed room's connected devices to the other, and leaves its away devices without a room. It moves nobody else, changes no role, and costs no other room an expert.
- A merge only goes ahead if someone connected in `into` has been heard from in the last 12 s. It's refused only for [these four reasons](#merging-rooms). The reply gives the first that applies, and nobody moves.
- Any device that's still in the lesson can be removed. It then never gets back in, adds no message, and is given none. Its pupils can still join as a new device, with the school's code.
- Only a teacher's command merges rooms or removes a device.
- A relink replaces one school's code, and changes no other code, key or seat in the lesson.

**The teacher's report** ([src/teacher_news.stet](src/teacher_news.stet))
- For each mixed room with someone connected, `GAPS` lists exactly the parts that have no connected expert there. It names each room with a gap once, in order.
- Once the rooms are mixed, each update about the lesson ends with that line, and there's always an update if the gaps have changed since the last.

**Conversations** ([src/conversations.stet](src/conversations.stet), [src/device_news.stet](src/device_news.stet) and [src/watch.stet](src/watch.stet))
- A device's message is added once, to the room that it's in. A teacher's is added once to the open room that they name, or to every open room, in their own lesson. None is lost or changed while the lesson lasts.
- A device's message carries the names of those who were at the device when it was said, whenever it's played to a device or a teacher.
- A device is given its own room's messages and no others, each once and in order, starting from the first whenever it enters. A long conversation comes in batches, with nothing skipped between them.
- A teacher's watch gives that room's messages and no others, in the same way, and from their own lesson alone. It gives nothing once that lesson has ended.
- Those are the only two ways to read a message, so no reply or refusal can give one away.

**Callers** ([src/state.stet](src/state.stet) and [src/talk.stet](src/talk.stet))
- Joining takes a school's code, and coming back takes the device's own key. Each is 16 random bytes, though it isn't proved that they can't be guessed.
- A connection acts as a teacher only if the server library accepted its token as that teacher's. Only a teacher's command can look up a device's key.
- What a device sends changes no other device's seat, in its lesson or another, though its coming or going may lead to a repair.
- Once a connection has been replaced, its device removed or its lesson ended, it can't speak, get ready, add a pupil, count as heard from or mark the device as away.

## What's only tested
- That each connection is woken for its news, asks for its own, sends it, and remembers what it sent.
- That `WATCH` takes just the rooms that the lesson has had.
- That a removed device is hung up on, frees its names and its place, and makes no difference to how the others are placed.
- That an `ADD` brings the new `HERE` and `DEVICE` lines and no replay, and leaves the device its key and its allowance.
- That `RELINK` replies with the new code, and that the old one is then refused.
- The wording of the lines other than GAPS, PAST and SAID, and that they say what the seating holds.
- That each command is parsed and reaches the right rule and the caller's own lesson, that a valid one is accepted, and that a device's new connection replaces its old one.
- That each line from a device is noted as hearing from it, that a repair and a device that joins go by who is overdue at that moment, and that a plain `MIX` or a `MERGE` doesn't take a device that has been heard from for a silent one.
- Noticing that a device has lost power, and when a repair runs.
- All that's said about [slow links](#slow-links).
- That the parts are shared evenly, and that a repair restaffs an empty part and finds a lone student company.
- That spares go first to rooms that speak their language, and that the one with the fewest pupils moves.
- The preferences in a mix: how many rooms, keeping the rest of a language's speakers with its experts, mixing the schools, and keeping spares.
- The limits, other than the 8 pupils for an `ADD`.

src/main.tests runs the real server on a simulated network. That includes random lessons, in which each client's lines are checked against the others' after every step. test/largest_lesson.py takes 2,000 real connections through a lesson and the loss of a school, which takes up to about 470 MB. test/slow_links.py has clients that read slowly on real connections, and slow/slow_links.sh runs its cases that take minutes, which the gate doesn't. No test loses real packets.

## What's checked at run time
Each name is checked as it's read. Indexes and arithmetic aren't all proved safe, and one that went wrong would end that connection or that repair, and drop the change that it was making.

## The code
- **talk**, **teacher_talk** and **device_talk** handle connections, **link** sends and reads without either waiting for the other, and **protocol** parses the lines.
- **teacher_news**, **watch** and **device_news** work out what a connection has yet to be told, and **playback** writes out the messages.
- **state** holds each **lesson**, its **conversations** and when its devices were last heard from, and **repairs** watches their timers.
- **seating** makes every move, as **study**, **mixing**, **coverage** and **homes** choose. **rules** has the terms of the claims.
