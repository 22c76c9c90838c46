// A device's connection, once its pupils have joined.
import shared_state
import server/config
import server/listener
import ./device_news { Told }
import ./duplex { Duplex }
import ./protocol { DeviceCommand }
import ./refusal { Refusal }
import ./state { Dismissal, Session, Shared }
import ./wakeups
import ./wording

// However the connection ends, even in a panic, this marks its device as away.
unique type Presence { session: Session } cleanup hang_up(session)

fn hang_up(session: Session) {
  shared_state.change(Shared, (state, tx) => state.hang_up(edit tx, session))
}

// A power cut closes nothing, and only shows as silence. News waits for a device that's behind, so
// only replies can pile up unsent.
const limits = duplex.Limits { max_silence: 30s, max_unsent: 256 << 10 }

pub fn serve(edit connection: listener.Connection, session: Session) {
  duplex.serve(edit connection, limits, (open, client) => {
    presence = Presence { session }
    client.send("OK {wording.device_number(session.device)} {session.key}\n")
    converse(edit open, edit client, presence.session) catch Dismissal(why) {
      client.send("BYE {why.name}\n")
    }
  })
}

fn converse(edit connection: listener.Connection, edit client: Duplex, session: Session) {
  var told = Told()
  wakeup = wakeups.for_device(session.teacher, session.device)
  loop {
    if client.is_keeping_up() {
      (lines, now_told) = next_news(session, told)
      client.send(lines)
      told = now_told
    } else {
      // A dismissal doesn't wait for the device to catch up.
      shared_state.read(Shared, state => { _ = state.lesson_for(session) })
    }

    line = client.next_line(edit connection, wakeup, () => has_news(session, told)) else continue
    shared_state.change(Shared, (state, _) => state.hear_from(session))
    reply = run(session, protocol.parse_device_command(line)) catch Refusal(why) {
      "ERR {why.name}"
    }

    client.send("{reply}\n")
  }
}

// Returns the lines to send, and what the device will then have been told.
fn next_news(session: Session, told: Told) -> (Text, Told) {
  shared_state.read(Shared, state => {
    told.catch_up(state.lesson_for(session), state.conversations_for(session), session.device)
  })
}

fn has_news(session: Session, told: Told) -> Bool {
  (lines, _) = next_news(session, told) catch Dismissal(_) { return true }
  not lines.is_empty()
}

// Returns the reply.
fn run(session: Session, command: DeviceCommand) -> Text {
  match command {
    :say(text) => {
      if not config.has_memory_for_growth() { fail Refusal.full }
      shared_state.change(Shared, (state, tx) => state.say(edit tx, session, text))
    }
    :ready(part) =>
      shared_state.change(Shared, (state, tx) => state.declare_ready(edit tx, session, part))
    :add(pupil) =>
      shared_state.change(Shared, (state, tx) => state.add_pupil(edit tx, session, pupil))
    :ping => return "PONG"
  }

  "OK"
}
