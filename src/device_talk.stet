// A device's connection, once its pupils have joined.
import shared_state
import server/listener
import ./protocol { DeviceCommand }
import ./refusal { Refusal }
import ./state { Dismissal, Session, Shared }
import ./wording

// However the connection ends, even in a panic, this marks its device as away.
unique type Presence { session: Session } cleanup hang_up(session)

fn hang_up(session: Session) {
  shared_state.change(Shared, (state, tx) => state.hang_up(edit tx, session))
}

pub fn serve(edit connection: listener.Connection, session: Session) {
  presence = Presence { session }
  connection.send("OK {wording.device_number(session.device)} {session.key}\n")
  converse(edit connection, presence.session) catch Dismissal(why) {
    connection.send("BYE {why.name}\n")
  }
}

fn converse(edit connection: listener.Connection, session: Session) {
  loop {
    shared_state.read(Shared, state => { _ = state.lesson_for(session) })

    // A power cut closes nothing. It shows as the listener's idle timeout, which ends this read.
    connection.mark_idle()
    line = connection.read_line_or(
      protocol.max_line_size,
      state.device_news(session.teacher, session.device),
      () => has_news(session),
    ) else continue
    reply = run(protocol.parse_device_command(line)) catch Refusal(why) { "ERR {why.name}" }
    connection.send("{reply}\n")
  }
}

fn has_news(session: Session) -> Bool {
  shared_state.read(Shared, state => {
    _ = state.lesson_for(session) catch _ { return true }
    false
  })
}

// Returns the reply.
fn run(command: DeviceCommand) -> Text {
  match command {
    :ping => "PONG"
  }
}
