// The start and the end of each connection. Its first line says who is calling.
import net
import shared_state
import tasks
import server/auth_throttle
import server/config
import server/listener
import ./device_talk
import ./protocol
import ./refusal { Refusal }
import ./state { Shared }
import ./teacher_talk

pub const options: listener.Options = listener.Options {
  idle_timeout: 30s,
  read_timeout: 30s,
  write_timeout: 30s,
  files_per_connection: 0,           // A connection opens nothing besides its socket.
  memory_per_connection: 256 << 10,  // This was measured in the largest lesson.
  shutdown_timeout: 4s,
  limits: tasks.Limits { cpu: :per_slice(10s), memory: 32 << 20 },
}

pub fn handle_connection(edit connection: listener.Connection, teachers: config.Tokens) {
  connection.mark_idle()
  line = connection.read_line(protocol.max_line_size)

  // A refusal that gets this far closes the connection.
  serve(edit connection, line, teachers) catch Refusal(why) { refuse(edit connection, why) }
}

fn refuse(edit connection: listener.Connection, why: Refusal) {
  connection.send("ERR {why.name}\n")
}

fn serve(edit connection: listener.Connection, first_line: [u8], teachers: config.Tokens) {
  // A connection only acts as the teacher whose token it gave.
  claim before teacher_talk.serve(_, teacher) {
    last auth_throttle.verify_token_text returned verdict
      and verdict is :valid(name)
      and name == teacher
  }

  match protocol.parse_greeting(first_line) {
    :teach(token) => match auth_throttle.verify_token_text(connection.socket, token, teachers) {
      :valid(teacher) => teacher_talk.serve(edit connection, teacher)
      :invalid => fail Refusal.denied
      :try_later => fail Refusal.try_later
    }
    :join(code, language, pupils) => {
      session =
        shared_state.change(Shared, (state, tx) => state.join(edit tx, code, language, pupils))
      device_talk.serve(edit connection, session)
    }
    :resume(key) => {
      session = shared_state.change(Shared, (state, tx) => state.resume(edit tx, key))
      device_talk.serve(edit connection, session)
    }
  }
}

pub fn send_goodbye(socket: net.Conn, reason: listener.EndReason) {
  why: Str = match reason {
    :full => "full"
    :idle => "silent"
    :draining => "shutdown"
    :too_long => "too_long"
    :stopped(_) | :closed | :aborted => return
  }

  _ = Net.write(socket, "BYE {why}\n")
}
