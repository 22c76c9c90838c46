# Jigsaw classroom rooms
This relay lets a teacher run a jigsaw lesson across several schools. In a jigsaw lesson, each pupil masters one part of the subject, and then teaches it to others.

Pupils dial in, alone or sharing a device, and study their part in a room that speaks their language. At the teacher's signal they're regrouped into mixed rooms, so that each room has an expert on every part. If a school loses power, the relay repairs the rooms: it moves spare experts into the gaps, gives them the conversation so far, and tells the teacher what's still lacking.

This page covers [running a lesson](#running-a-lesson), [the limits that a teacher will meet](#limits-that-a-teacher-will-meet), [the protocol](#the-protocol), [what's proved and what's only tested](#whats-proved-and-whats-only-tested), and [the code](#the-code).

## Running a lesson
Build and start the relay in Bash. This prints the teacher's token, which you'll need below.

    stet build
    export TOKEN=$(head -c 16 /dev/urandom | od -An -tx1 | tr -d ' \n'); echo $TOKEN
    TEACHERS=kim:$TOKEN tmp/main --listen 127.0.0.1:9000

Open three more terminals, for the teacher and two devices, and paste this into each. It connects once you've typed a first line, and then sends the PINGs for you.

    dial() (
      read -r first_line || exit
      exec 3<>/dev/tcp/127.0.0.1/9000 || exit
      trap 'kill $(jobs -p) 2>/dev/null' EXIT
      echo "$first_line" >&3
      grep --line-buffered -v '^PONG' <&3 &
      while sleep 10 3>&-; do echo PING >&3; done &
      cat >&3
    )

Run `dial` in each, and then type these lines in order.

| Who | Types | What happens |
|-|-|-|
| Teacher | `TEACH token` | The teacher signs in, with the token from above. |
| Teacher | `OPEN roots leaves` | A lesson with two parts opens. |
| Teacher | `LINK oak` | The reply has the code for Oak school. |
| First device | `JOIN code en ann bo` | Ann and Bo join with that code. They share a device, and speak English. |
| Second device | `JOIN code en cy` | Cy joins too. |
| Teacher | `STUDY` | Each device is given a part and a study room. |
| First device | `READY roots` | Ann and Bo become experts on roots. |
| Second device | `READY leaves` | Cy becomes an expert on leaves. |
| Teacher | `MIX` | Both devices go to room 3, and the teacher sees `GAPS none`. |
| First device | `SAY Roots take up water.` | Everyone in room 3 hears it. |
| Second device | Ctrl-D | Cy hangs up, and the teacher sees `GAPS 3:leaves`. |

In a larger lesson, a repair would fill that gap with a spare expert about 15 s later. The teacher can also read any room, speak to it, merge rooms and put a device out, and finishes with `END`.

For several teachers, put commas between the `name:token` pairs in TEACHERS. The protocol isn't encrypted, so carry it between schools in a VPN or a TLS tunnel. On SIGTERM the relay says goodbye and exits with 0. It exits with 2 if a setting is missing, and with 1 if its port is in use.

## Limits that a teacher will meet
A power cut closes no connection, so the relay goes by the time since a device's last line. The device is *responsive* for 12 s, and after that it's *overdue*. At 30 s it's dropped as *silent*, and shows as `away`.

| The limit | What to do |
|-|-|
| A lesson has 2 to 16 parts and up to 20 schools. A school may have 100 devices, and a device 8 pupils. Going over gets `ERR too_many`. | Have pupils share devices, or `REMOVE` one that's no longer used. |
| Each device may say 128 KB in a lesson, and so may the teacher. A message that would go over gets `ERR too_many`. | Keep messages short. A device that has spent its allowance can still listen. |
| Lessons are kept in memory. They last while the teacher is away, but a restart ends them. | After a restart, `OPEN` a new lesson and give out its codes. |
| Anyone with a school's code can join under any free name. | Send `RELINK school` for a new code, and then `REMOVE` the stranger. |
| An `ADD` can take an absent pupil's name, and only `REMOVE` undoes it. | Find the name in the `DEVICE` lines, and `REMOVE` that device. Its pupils can join again, but lose what they had studied. |
| If everyone on a part goes away during study, a repair may switch a student to it. That student starts in a new room, without the away devices' conversation, and isn't switched back. | `WATCH` the old room, and `TELL` the new one what matters. The student has to send `READY` for the new part. |
| A plain `MIX` waits for every student, even one who is away. | Wait, `REMOVE` them, or send `MIX anyway`, which makes them listeners for good. |
| `ERR unheard` doesn't say which device is overdue. | Try again in a few seconds. Within about 18 s that device is either heard from, or shows as `away`. |
| A plain `MIX` goes ahead while most experts are away. With few experts it makes few rooms, which can be very large, and stay so when the others come back. | Look for `away` in the `DEVICE` lines before you mix, or mix again once they're back. |
| Every `MIX` makes new, empty rooms, even if it's only sent twice by mistake. | Wait for the reply before you send another. You can still `WATCH` the old rooms. |
| A power cut in the last 12 s can't be seen, so a mix or a repair may count on an expert who has gone. | Keep an eye on `GAPS`, which shows the loss within 30 s of the cut. |
| A repair never merges rooms, so a gap stays if there's no spare expert. | `MERGE` two rooms, or `MIX` again. |
| An expert counts in any language. A room may get one whom its pupils can't understand, and `GAPS` doesn't show that. | Check the languages in the `DEVICE` lines, and `MERGE` if it would help. |
| A connection that takes in nothing for two minutes is dropped. | Sign in again with `TEACH`. A device sends `RESUME`, and `KEY` gives you its key if that's lost. |

## The protocol
Clients and the relay exchange lines of UTF-8 over TCP. A client's line ends with LF or CR LF, and may have 2,048 bytes before that. The relay's own lines can be longer. Each command gets one reply, in order, which is `OK …`, `PONG` or [`ERR reason`](#refusals). News can arrive between replies. Before the relay hangs up, it may send `BYE` with `ended`, `removed`, `replaced`, `silent`, `too_long`, `full` or `shutdown`.

A name may have 64 bytes, with no space, comma or colon. A message loses any spaces and tabs at its ends. It may have tabs inside it, and the direction marks U+200E, U+200F and U+061C anywhere, even alone, though a name may not. Neither may have any other character that controls a screen or the direction of text.

### The first line
The first line says who is calling, and has to come within 30 s. If it's refused, the connection closes.

| First line | Reply | What it does |
|-|-|-|
| `TEACH token` | `OK` | It signs a teacher in. |
| `JOIN code language pupil…` | `OK device key` | It adds a device to the school with that code. The device's pupils share one language, role and room. |
| `RESUME key` | `OK device key` | It brings a device back, with its room and its role. |

### A teacher's connection
| The teacher sends | What it does |
|-|-|
| `OPEN part part…` | It opens a lesson. A teacher has one at a time. |
| `LINK school` | It gets `OK code`, for that school's pupils to join with. |
| `RELINK school` | It gets `OK code` with a new code, which `LINK` gives from then on. The old one gets `ERR denied`, and devices that have joined keep their places and keys. |
| `STUDY` | It shares out the parts, and forms the study rooms. |
| `MIX` | It forms new mixed rooms, unless it's [refused](#when-a-mix-is-refused). |
| `MIX anyway` | It does the same, whatever holds up a plain `MIX`. Whoever isn't ready becomes a listener for good, even if they're away. |
| `KEY device` | It gets `OK key`, for a device that has lost its own. |
| `WATCH room` | It shows a room's conversation, and follows it. It takes any room that the lesson has had, even a study room after the mix. Each connection watches one room, until its next accepted `WATCH` or the lesson's end. |
| `WATCH none` | It stops the watch. |
| `TELL room text`, or `TELL all text` | It adds a message to an open room's conversation, or once to every open room's. It gets `ERR wrong_phase` in the lobby, and otherwise `ERR no_room` if the room isn't open. |
| `MERGE from into` | It closes a mixed room, and [moves its devices](#merging-rooms) to another. |
| `REMOVE device` | It [puts a device out](#removing-a-device) for good. |
| `END` | It ends the lesson, and the relay forgets it. |
| `PING` | It gets `PONG`. A teacher needn't send it. |

A room is *open* while any device, connected or away, belongs to it.

| The teacher is told | What it means |
|-|-|
| `LESSON phase parts` | The phase is `lobby`, `study` or `mixed`. |
| `DEVICE device school pupils language role room presence` | This comes for each device at sign-in, and whenever it changes. The role is `listener`, `student:part` or `expert:part`. The room is `-` if it has none, and the presence is `online` or `away`. |
| `REMOVED device` | There will be no more `DEVICE` lines for it. Each open connection is told, and a later sign-in isn't. |
| `GAPS 5:leaves 7:roots,stem`, or `GAPS none` | These are all the parts that mixed rooms lack, leaving out rooms with nobody connected. It follows each change, and replaces the last report. |
| `WATCHING room` | That room's whole conversation follows as `PAST` lines, and then each new message as `SAID`. Replies and other news [don't wait](#slow-links) for a long one to finish. |
| `ENDED` | The lesson is over. |

**The teacher can read every room,** including all that was said before they looked. Pupils aren't told when the teacher is watching.

### A device's connection
| The device sends | What it does |
|-|-|
| `SAY text` | It speaks to the device's room. |
| `READY part` | It says that the pupils have studied the part that they were given, and makes them its experts. |
| `ADD pupil` | It [seats a late pupil](#adding-a-pupil) at this device. |
| `PING` | It gets `PONG`. **Send this every 10 s,** to stay responsive. Any whole line counts, even one that's refused, but part of a line doesn't. |

| The device is told | What it means |
|-|-|
| `ROOM room study part`, or `ROOM room mixed` | It has entered a room, and should forget the last one's members. |
| `HERE device school pupils language role` | That device is in the room, or has a new role or another pupil. |
| `GONE device` | That device has left the room. |
| `PAST device school pupils text` | This message is from before the device entered. |
| `SAID device school pupils text` | This message is new, and may be the device's own. The teacher's is `SAID 0 - teacher text`, and likewise for `PAST`. |

### Refusals
A command that's refused changes nothing, so it's safe to try again.

| After `ERR` | Why |
|-|-|
| `bad_line` | This client can't send that command, or its words are wrong. |
| `bad_name`, `bad_text` | A name or a message breaks the rules above, or the message is blank. |
| `denied` | The token, code or key is wrong. |
| `try_later` | This address has sent too many wrong tokens. |
| `repeated` | The same name or room is listed twice. |
| `too_many` | There would be too many parts, schools, devices or pupils. For `SAY` or `TELL`, the speaker's allowance of 128 KB is spent. Each message costs 64 bytes extra. A teacher's connections share one allowance, and `TELL all` counts once. |
| `lesson_open`, `no_lesson` | The teacher already has a lesson, or has none. |
| `no_school`, `no_device`, `no_room` | The lesson has no such school, device or room, or the room has to be open and isn't. |
| `name_taken` | A pupil of that name is already on one of the school's devices. |
| `wrong_phase` | It's too early or too late in the lesson for that. |
| `not_studied` | The device wasn't given that part, or an added pupil would pass for an expert. |
| `not_ready`, `student_away`, `unheard` | Something holds up [a mix](#when-a-mix-is-refused) or [a merge](#merging-rooms). |
| `full` | The relay is short of memory. |

### When a MIX is refused
| Reply, the first that applies | Why |
|-|-|
| `ERR wrong_phase` | Study hasn't begun. |
| `ERR not_ready` | A connected device is still `student:part`. |
| `ERR student_away` | A device that's away is still `student:part`. |
| `ERR unheard` | An expert is overdue, and may have lost power. |

These apply to a later mix too. An overdue listener holds nothing up, and nor does a device that's away as an expert, or that was never given a part. `MIX anyway` overrides the last three at once, so it counts on overdue experts too.

### Merging rooms
`MERGE from into` moves the connected devices of `from` to `into` with their roles, and gives them its conversation. Those that are away lose their room, and come back as if they had missed the mix. What was said in `from` isn't carried over, though the teacher can still `WATCH` it. `GAPS` is right at once, and a repair follows about 15 s later.

| Reply, the first that applies | Why |
|-|-|
| `ERR wrong_phase` | The rooms aren't mixed yet. |
| `ERR no_room` | One of the two isn't open. |
| `ERR repeated` | They're the same room. |
| `ERR unheard` | Nobody in `into` is responsive. Merging the other way may work. |

### Adding a pupil
`ADD pupil` works in any phase, and puts one name at the end of the device's pupils. The device keeps its number, key, language, room, role and what's left of its allowance, and no repair is started or delayed. The teacher gets a new `DEVICE` line, and each connected device in the room, including this one, gets a new `HERE` line. Its later messages carry the longer list of names, and its earlier ones keep the names that they were said under.

| Reply, the first that applies | Why |
|-|-|
| `ERR bad_line` | It takes exactly one name. |
| `ERR bad_name` | That isn't a valid name. |
| `ERR too_many` | The device has 8 pupils already. |
| `ERR name_taken` | The name is on one of the school's devices, this one or another, connected or away. |
| `ERR not_studied` | The device is already an expert. The pupil can sit at a student's or a listener's device, or `JOIN` on another. |

### Removing a device
`REMOVE device` works in any phase, whether the device is connected or away. It gets `BYE removed` and is hung up on, and its room sees `GONE`. From then on its key gets `ERR denied`, and `KEY` or `REMOVE` for it gets `ERR no_device`. It no longer counts in sharing out parts, a mix, a repair or `GAPS`, and holds up no `MIX`. A repair follows, as when a device leaves. What it said stays, under its own name.

Its pupils' names and its place in the school are free again, and whoever joins with them is a new device that has studied nothing.

### Slow links
A device's lines count as hearing from it, and take effect within 2 s, however much news it has yet to be sent. One that reads 2,000 bytes a second or more, and sends its PINGs, stays online. The exception is a device that lets 256 KB of replies pile up, whose next lines wait until it reads them.

A teacher's commands take effect within 2 s, even during a `WATCH`. Replies and other news wait behind no more than about 48 KB of conversation, beyond what the teacher's own machine has already taken in.

Any connection that takes in nothing for two minutes is dropped without a `BYE`, even if it sends PINGs. The relay only sees what a client's machine takes in. So the two minutes start once that machine's own buffer is full, and a very slow reader behind a buffer of several megabytes can look as if it has stopped.

## What's proved, and what's only tested
The compiler checks a proof for every possible lesson, while a test tries only some. Here is the short answer for each promise in [the brief](SPEC.md).

| The promise | The short answer |
|-|-|
| Study rooms go by part and language. | This is proved. Sharing the parts evenly is only tested. |
| Mixed rooms cover every part. | This is proved, for each part that anyone connected can teach. |
| A power cut is repaired with few moves. | It's proved that each move between mixed rooms fills a gap. Noticing the cut and starting the repair are only tested. |
| Newcomers get the conversation so far. | What to send them is proved. Delivering it is only tested. |
| Pupils who share a device stay together. | This is proved. |
| Nobody is labeled an expert on a part that they didn't study. | This is proved, taking their `READY` as their word that they studied it. |
| A repair never takes a room's only expert on a part. | This is proved, though the expert who stays may have lost power in the last 12 s. |
| The teacher is told exactly which rooms lack which parts. | The `GAPS` line is proved exact for the devices that count as connected. Delivering it is only tested. |

All the proofs go by what the relay has heard, so a device counts as connected for up to 30 s after a power cut. None of them shows that a command finishes.

### The proofs in detail
**Seating** ([src/seating.stet](src/seating.stet))
- Rooms are given only to whole devices, and a device's pupils change only by `ADD`.
- Once study has begun, every connected device has a room. No room's number is used twice in a lesson, and a study room keeps its one part and language.
- A device becomes an expert only by sending `READY` for its study room's part. Its pupils never change while it's an expert.
- Only a mix, a merge, a repair or its own removal takes a device out of its room. Unless a mix or a merge took it, a device comes back to its room with the same role. Joining, leaving, coming back, getting ready and being removed change no other device.
- Straight after a mix, a language whose own connected experts cover every part that can be taught has a room where they do.
- A latecomer is only put in a room where everyone is overdue if every room is like that. An expert who missed the mix goes to a room that lacks their part, if one with someone responsive does.

**Repairs** ([src/seating.stet](src/seating.stet) and [src/coverage.stet](src/coverage.stet))
- A repair never moves an overdue device, counts on one to stay behind, or sends anyone to a room where everyone is overdue. During study, it never takes the last device off a part.
- In mixed rooms, it moves only experts, and just one for each gap that it fills. It leaves a gap only if everyone there is overdue, or no room has two responsive experts on the part.
- No move takes a room's only expert on a part in a language that someone else there speaks, if another of the spares that are left could fill that gap as well without doing so.

**Commands** ([src/state](src/state) and [src/lesson.stet](src/lesson.stet))
- In an open lesson, `MIX`, `MERGE` and an `ADD` of a valid name are refused only for the reasons in their tables above. The reply gives the first that applies, and nobody's seat changes.
- A plain `MIX` never turns a student or an expert into a listener, or goes ahead while an expert is overdue. Only `MIX anyway` skips those checks.
- A merge moves the closed room's connected devices, and leaves its away devices without a room. It moves nobody else, changes no role, and costs no other room an expert.
- An `ADD` puts the name at the end of the sender's own pupils. It changes nothing else about any device, and neither starts a repair nor delays one.
- No name is ever on two of a school's devices, or twice on one, leaving aside removed devices. Which spellings count as one name isn't proved: `Zoë` and `ZOË` do, but `Işık` and `IŞIK` don't, and nor do two that differ by a zero-width space.
- Any device in the lesson can be removed. It then never gets back in, adds no message, and is given none.
- A relink replaces one school's code, and changes no other code, key or seat.

**The teacher's report** ([src/teacher_news.stet](src/teacher_news.stet))
- For each mixed room with someone connected, `GAPS` lists exactly the parts that have no connected expert there. It names each room with a gap once, in order.
- Once the rooms are mixed, each update about the lesson ends with that line, and there's always an update if the gaps have changed since the last.

**Conversations** ([src/conversations.stet](src/conversations.stet), [src/device_news.stet](src/device_news.stet) and [src/watch.stet](src/watch.stet))
- A device's message is added once to the room that it's in, and always carries the names of those who were at the device then. A teacher's is added once to each room that it's for, in their own lesson. None is lost or changed while the lesson lasts.
- A device is given its own room's messages and no others, each once and in order, starting from the first whenever it enters. A teacher is given the watched room's in the same way, until their lesson ends.
- Those are the only two ways to read a message, so no reply or refusal can give one away.

**Callers** ([src/state/sessions.stet](src/state/sessions.stet), [src/talk.stet](src/talk.stet) and [src/main.stet](src/main.stet))
- Joining takes a school's code, and coming back takes the device's own key. Each is 16 random bytes, though it isn't proved that they can't be guessed.
- A connection acts as a teacher only if the server library accepted its token as that teacher's. Only a teacher's command can look up a key, merge rooms or remove a device.
- What a device sends changes no other device's seat, in its lesson or another, though its coming or going may lead to a repair.
- Once a connection has been replaced, its device removed or its lesson ended, it can't speak, get ready, add a pupil, count as heard from or mark the device as away.

### What's only tested
- Each command is parsed, reaches the right rule in the caller's own lesson, and is accepted if it's valid. The limits hold (only the 8 pupils for an `ADD` is proved).
- Each connection is woken for its own news, sends it, and remembers what it sent. The lines other than `GAPS`, `PAST` and `SAID` say what the seating holds. [Slow links](#slow-links) behave as described.
- Each line from a device counts as hearing from it, a power cut is noticed, and a repair runs on time. A repair and a `JOIN` go by who is overdue at that moment, and a `MIX` or a `MERGE` doesn't take a responsive device for an overdue one.
- A device's new connection replaces its old one. `WATCH` takes just the rooms that the lesson has had. `RELINK` replies with the new code, and the old one is then refused. An `ADD` replays nothing, and leaves the device its key and its allowance.
- A removed device is hung up on, frees its names and its place, and makes no difference to how the others are placed.
- The parts are shared evenly, and a repair restaffs an empty part and finds a lone student company. Spares go first to rooms that speak their language, and the one with the fewest pupils moves. A mix follows the preferences in [NOTES.md](NOTES.md).

The tests in src/main.tests and src/scenes run the real relay on a simulated network. They include random lessons, in which each client's lines are checked against the others' after every step. test/largest_lesson.py takes 2,000 real connections through a lesson and the loss of a school, which takes up to about 470 MB. test/slow_links.py has clients that read slowly on real connections, and slow/slow_links.sh runs its cases that take minutes. No test loses real packets.

Each name is checked as it's read. Indexes and arithmetic aren't all proved safe, and one that went wrong would end that connection or that repair, and drop the change that it was making.

## The code
[NOTES.md](NOTES.md) has the rules that must always hold, and says how rooms are chosen and when they're repaired. A change has to pass `stet prove --thorough`, and then `stet test --thorough --scripts`.

- **talk**, **teacher_talk** and **device_talk** handle connections. **duplex** sends and reads without either waiting for the other, and **protocol** parses the lines.
- **wakeups** says which connections a change wakes. **teacher_news**, **watch** and **device_news** work out what each has yet to be told, and **playback** writes out the messages.
- **state** holds each **lesson** and its **conversations**. Its parts in src/state have the sessions and the commands.
- **liveness** knows who is overdue. **repair_timer** says when a repair is due, and **repairs** runs it.
- **seating** makes every move, as **study**, **mixing**, **coverage** and **homes** choose, and **expertise** counts the rooms that the experts could cover.
- **rules** defines the terms of the claims, by subject, and **lemmas** has the counting proof behind a mix.
- In src/scenes, **clients** has a scene's steps, and **rosters** sets up its lesson. The scenes have a file for each subject.
