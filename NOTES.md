# Notes

## Open questions
- **Must a mixed room share a language?** SPEC.md asks that only of study rooms. Here a mixed room keeps to one language where it can, but covering every part comes first, so an expert may be sent to a room that speaks another.
- **What counts as having studied a part?** Being put in a study room isn't enough, since the power may fail a second later. The pupils have to say, from that room, that they're ready to teach its part.
- **May a repair merge two rooms?** That would take the only experts of the room that closes, so it doesn't. Where there's no spare expert the gap stays, the teacher is told, and may mix again.
- **Must a lesson outlast the relay itself?** SPEC.md only cuts a school's power. Lessons and pupils' conversations are kept in memory, and a restart ends them.

## Rules that must always hold
1. Pupils who share a device are always in the same room.
2. Nobody is labeled an expert on a part that they didn't study.
3. When the teacher mixes the rooms, each gets an expert on every part that has one connected.
4. A repair never takes a room's only expert on a part. Two experts on one device count as one.
5. A repair fills every gap that a spare expert can fill, and moves nobody else out of a mixed room.
6. The teacher is told exactly which rooms lack which parts.
7. Whoever enters a room gets its conversation so far, in order and once, and nobody hears a room that they aren't in.
