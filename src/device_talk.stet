// A device's connection, once its pupils have joined.
import shared_state
import server/config
import server/listener
import ./device_news { Told }
import ./protocol { DeviceCommand }
import ./refusal { Refusal }
import ./state { Dismissal, Session, Shared }
import ./wording

// However the connection ends, even in a panic, this marks its device as away.
unique type Presence { session: Session } cleanup hang_up(session)

fn hang_up(session: Session) {
  shared_state.change(Shared, (state, tx) => state.hang_up(edit tx, session))
}

pub fn serve(edit connection: listener.Connection, session: Session) {
  presence = Presence { session }
  connection.send("OK {wording.device_number(session.device)} {session.key}\n")
  converse(edit connection, presence.session) catch Dismissal(why) {
    connection.send("BYE {why.name}\n")
  }
}

fn converse(edit connection: listener.Connection, session: Session) {
  var told = Told(), heard_at = Clock.monotonic()
  loop {
    // In a busy room, a device with no power leaves this waiting to send, and not to read. So a
    // send gets only the rest of the idle timeout, though always long enough to be tried.
    connection.write_timeout = max(connection.idle_timeout - (Clock.monotonic() - heard_at), 1s)
    (lines, now_told) = next_news(session, told)
    connection.send(lines)
    told = now_told

    // A power cut closes nothing. It shows as the listener's idle timeout, which ends this read.
    connection.mark_idle()
    line = connection.read_line_or(
      protocol.max_line_size,
      state.device_news(session.teacher, session.device),
      () => has_news(session, told),
    ) else continue
    heard_at = Clock.monotonic()
    shared_state.change(Shared, (state, _) => state.hear_from(session))
    reply = run(session, protocol.parse_device_command(line)) catch Refusal(why) {
      "ERR {why.name}"
    }

    connection.send("{reply}\n")
  }
}

// Returns the lines to send, and what the device will then have been told.
fn next_news(session: Session, told: Told) -> (Text, Told) {
  shared_state.read(Shared, state => {
    told.catch_up(state.lesson_for(session), state.conversations_for(session), session.device)
  })
}

fn has_news(session: Session, told: Told) -> Bool {
  (lines, _) = next_news(session, told) catch Dismissal(_) { return true }
  not lines.is_empty()
}

// Returns the reply.
fn run(session: Session, command: DeviceCommand) -> Text {
  match command {
    :say(text) => {
      if not config.has_memory_for_growth() { fail Refusal.full }
      shared_state.change(Shared, (state, tx) => state.say(edit tx, session, text))
    }
    :ready(part) =>
      shared_state.change(Shared, (state, tx) => state.declare_ready(edit tx, session, part))
    :add(pupil) =>
      shared_state.change(Shared, (state, tx) => state.add_pupil(edit tx, session, pupil))
    :ping => return "PONG"
  }

  "OK"
}
