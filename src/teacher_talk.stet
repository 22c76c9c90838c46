// A teacher's connection, once they've signed in.
import shared_state
import server/listener
import ./protocol { TeacherCommand }
import ./state { Shared }
import ./teacher_news { View }

pub fn serve(edit connection: listener.Connection, teacher: Str) {
  // A teacher may only watch, and no room depends on their being there.
  connection.idle_timeout = forever
  connection.send("OK\n")
  var shown: View? = none
  loop {
    latest = current_view(teacher)
    connection.send(teacher_news.between(shown, latest))
    shown = latest

    connection.mark_idle()
    line = connection.read_line_or(
      protocol.max_line_size,
      state.teacher_news(teacher),
      () => current_view(teacher) != shown,
    ) else continue
    reply = run(teacher, protocol.parse_teacher_command(line)) catch why { "ERR {why.name}" }
    connection.send("{reply}\n")
  }
}

fn current_view(teacher: Str) -> View? {
  shared_state.read(Shared, state => state.lesson(teacher).map(it => teacher_news.view_of(it)))
}

// Returns the reply.
fn run(teacher: Str, command: TeacherCommand) -> Text {
  shared_state.change(Shared, (state, tx) => {
    match command {
      :open(parts) => state.open(edit tx, teacher, parts)
      :link(school) => return "OK {state.link(edit tx, teacher, school)}"
      :key(device) => return "OK {state.key_of(teacher, device)}"
      :study => state.start_study(edit tx, teacher)
      :mix(is_forced) => state.mix(edit tx, teacher, is_forced)
      :end => state.end(edit tx, teacher)
      :ping => return "PONG"
    }

    "OK"
  })
}
