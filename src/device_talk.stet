// A device's connection, once its pupils have joined.
import shared_state
import server/listener
import ./protocol { DeviceCommand }
import ./state { Session, Shared }
import ./wording

// However the connection ends, even in a panic, this marks its device as away.
unique type Presence { session: Session } cleanup hang_up(session)

fn hang_up(session: Session) {
  shared_state.change(Shared, (state, tx) => state.hang_up(edit tx, session))
}

pub fn serve(edit connection: listener.Connection, session: Session) {
  presence = Presence { session }
  connection.send("OK {wording.device_number(presence.session.device)}\n")
  loop {
    connection.mark_idle()

    // A power cut closes nothing. It shows as the listener's idle timeout, which ends this read.
    line = connection.read_line(protocol.max_line_size)
    reply = run(protocol.parse_device_command(line)) catch why { "ERR {why.name}" }
    connection.send("{reply}\n")
  }
}

// Returns the reply.
fn run(command: DeviceCommand) -> Text {
  match command {
    :ping => "PONG"
  }
}
