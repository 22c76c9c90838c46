// jigsaw --listen HOST:PORT
//
// A relay for jigsaw lessons. TEACHERS holds each teacher's name and token, as in `kim:TOKEN`.
// README.md has the protocol.

import cli
import net
import tasks
import server/config
import server/listener
import ./conversations { Conversations }
import ./device_news
import ./duplex { Duplex }
import ./lesson { Lesson }
import ./repairs
import ./seating { Seating }
import ./state { Shared, State }
import ./talk
import ./teacher_talk

// A message can only be read back as the news of a device or of a teacher who is watching, so no
// reply or refusal can give one away.
claim never uses Conversations.get except [device_news.Told.catch_up, State.watched_messages]

// Only a teacher's connection gets the messages of a watch.
claim never uses State.watched_messages except [teacher_talk.serve]

// Only a teacher's command can look up a device's key.
claim never uses Lesson.key_of except [teacher_talk.run]

// Nor can anything else merge rooms or remove a device.
claim never uses Seating.merge except [teacher_talk.run]
claim never uses Seating.remove except [teacher_talk.run]

// There's no way to mix the rooms that skips the checks on a plain MIX.
claim never uses Seating.mix except [State.mix]

// A send waits for the client, and reads nothing meanwhile. So it's only for a connection's end.
claim never uses listener.Connection.send except [talk.refuse, Duplex.finish]

data Options is cli.Cli {
  listen: net.Address,  // where teachers and pupils connect
}

// The exit code is 2 for a bad setting, and 1 for any other failure.
fn main() {
  Options { listen: address } = cli.read<Options>("jigsaw")
  teachers = config.tokens_from_env("TEACHERS")
  with Shared = state.new() {
    has_listened = listener.serve(
      address.host,
      address.port,
      talk.options,
      port => Console.line("listening on {address.line_with_port(port)}"),
      connection => talk.handle_connection(edit connection, teachers),
      talk.send_goodbye,
      background: repairs.run,
    )
    if not has_listened { tasks.quit(1) }
  }
}
