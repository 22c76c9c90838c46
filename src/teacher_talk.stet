// A teacher's connection, once they've signed in.
import shared_state
import server/listener
import ./protocol { TeacherCommand }
import ./state { Shared }

pub fn serve(edit connection: listener.Connection, teacher: Str) {
  // A teacher may only watch, and no room depends on their being there.
  connection.idle_timeout = forever
  connection.send("OK\n")
  loop {
    connection.mark_idle()
    line = connection.read_line(protocol.max_line_size)
    reply = run(teacher, protocol.parse_teacher_command(line)) catch why { "ERR {why.name}" }
    connection.send("{reply}\n")
  }
}

// Returns the reply.
fn run(teacher: Str, command: TeacherCommand) -> Text {
  match command {
    :open(parts) => shared_state.change(Shared, (state, _) => state.open(teacher, parts))
    :ping => return "PONG"
  }

  "OK"
}
