// A teacher's connection, once they've signed in.
import shared_state
import server/config
import server/listener
import ./duplex { Duplex }
import ./protocol { TeacherCommand }
import ./refusal { Refusal }
import ./state { Shared }
import ./teacher_news { Told }
import ./wakeups
import ./watch { Watch }

// A teacher may only watch, and no room depends on their being there. A mix of the largest lesson
// brings 1.5 MB of news, which mustn't hold up the next few commands.
const limits = duplex.Limits { max_silence: forever, max_unsent: 8 << 20 }

pub fn serve(edit connection: listener.Connection, teacher: Str) {
  duplex.serve(edit connection, limits, (open, client) => converse(edit open, edit client, teacher))
}

fn converse(edit connection: listener.Connection, edit client: Duplex, teacher: Str) {
  client.send("OK\n")
  var told = Told(), unanswered: List<u8>? = none
  loop {
    // News waits for a teacher who is behind, but a reply may only overtake messages. A late ENDED,
    // say, would seem to end the next lesson.
    if client.is_keeping_up() or unanswered is not none {
      (lines, now_told) = next_news(teacher, told, with_messages: unanswered is none)
      client.send(lines)
      told = now_told
    }

    if unanswered.take() is some(line) {
      answer(edit client, teacher, edit told, line) catch why { client.send("ERR {why.name}\n") }
    } else {
      wakeup = wakeups.for_teacher(teacher, is_watching: told.watching is not none)
      unanswered = client.next_line(edit connection, wakeup, () => has_news(teacher, told))
    }
  }
}

// Returns the lines to send, and what the teacher will then have been told. There's at most one
// batch of messages, so a long conversation holds nothing else up.
fn next_news(teacher: Str, told: Told, with_messages: Bool) -> (Text, Told) {
  shared_state.read(Shared, state => {
    var (lines, now_told) = told.catch_up(state.lesson(teacher))
    if with_messages {
      (messages, watching) = state.watched_messages(teacher, told.watching)
      lines.add(messages)
      now_told.watching = watching
    }

    (lines, now_told)
  })
}

fn has_news(teacher: Str, told: Told) -> Bool {
  shared_state.read(Shared, state => {
    if not told.is_up_to_date(state.lesson(teacher)) { return true }
    (messages, _) = state.watched_messages(teacher, told.watching)
    not messages.is_empty()
  })
}

// If the line is refused, this fails before it has sent anything.
fn answer(edit client: Duplex, teacher: Str, edit told: Told, line: [u8]) {
  command = protocol.parse_teacher_command(line)
  (reply, watching) = run(teacher, told.watching, command)
  told.watching = watching
  client.send("{reply}\n")
  if command is :watch(some(room)) { client.send("WATCHING {room}\n") }
}

// Returns the reply, and the watch to go on with.
fn run(teacher: Str, watching: Watch?, command: TeacherCommand) -> (Text, Watch?) {
  if command is :tell(_, _) and not config.has_memory_for_growth() { fail Refusal.full }
  shared_state.change(Shared, (state, tx) => {
    var reply = "OK", next_watch = watching
    match command {
      :open(parts) => state.open(edit tx, teacher, parts)
      :link(school) => reply = "OK {state.link(edit tx, teacher, school)}"
      :relink(school) => reply = "OK {state.relink(edit tx, teacher, school)}"
      :key(device) => reply = "OK {state.key_of(teacher, device)}"
      :study => state.start_study(edit tx, teacher)
      :mix(is_forced) => state.mix(edit tx, teacher, is_forced)
      :watch(wanted) => next_watch = state.watch(teacher, wanted)
      :tell(audience, text) => state.tell(edit tx, teacher, audience, text)
      :merge(from, into) => state.merge(edit tx, teacher, from, into)
      :remove(device) => state.remove(edit tx, teacher, device)
      :end => state.end(edit tx, teacher)
      :ping => reply = "PONG"
    }

    (reply, next_watch)
  })
}
