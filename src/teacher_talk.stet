// A teacher's connection, once they've signed in.
import shared_state
import server/config
import server/listener
import ./duplex { Duplex }
import ./protocol { TeacherCommand }
import ./refusal { Refusal }
import ./state { Shared }
import ./teacher_news { View }
import ./watch { Watch }

// A teacher may only watch, and no room depends on their being there. A mix of the largest lesson
// brings 1.5 MB of news, which mustn't hold up the next few commands.
const limits = duplex.Limits { max_silence: forever, max_unsent: 8 << 20 }

pub fn serve(edit connection: listener.Connection, teacher: Str) {
  duplex.serve(edit connection, limits, (open, client) => converse(edit open, edit client, teacher))
}

fn converse(edit connection: listener.Connection, edit client: Duplex, teacher: Str) {
  client.send("OK\n")
  var shown: View? = none, watching: Watch? = none
  loop {
    // A turn sends at most one batch of messages, so a long conversation holds nothing else up.
    had_room = client.is_keeping_up()
    if had_room {
      (latest, (messages, now_watching)) = next_news(teacher, watching)
      client.send(teacher_news.between(shown, latest) + messages)
      shown = latest
      watching = now_watching
    }

    news = if watching is none { state.teacher_news(teacher) } else { state.watcher_news(teacher) }
    line = client.next_line(edit connection, news, () => has_news(teacher, shown, watching))
      else continue

    // A reply may only overtake messages. A late ENDED, say, would seem to end the next lesson.
    if not had_room {
      (latest, _) = next_news(teacher, none)
      client.send(teacher_news.between(shown, latest))
      shown = latest
    }

    (reply, next_watch) = run(teacher, watching, protocol.parse_teacher_command(line)) catch why {
      ("ERR {why.name}", watching)
    }

    watching = next_watch
    client.send("{reply}\n")
  }
}

// Returns the lesson as it is now, the next batch of messages, and the watch to go on with.
fn next_news(teacher: Str, watching: Watch?) -> (View?, (Text, Watch?)) {
  shared_state.read(Shared, state => {
    view = state.lesson(teacher).map(it => teacher_news.view_of(it))
    (view, state.watched_messages(teacher, watching))
  })
}

fn has_news(teacher: Str, shown: View?, watching: Watch?) -> Bool {
  (latest, (messages, _)) = next_news(teacher, watching)
  latest != shown or not messages.is_empty()
}

// Returns the reply, and the watch to go on with.
fn run(teacher: Str, watching: Watch?, command: TeacherCommand) -> (Text, Watch?) {
  if command is :tell(_, _) and not config.has_memory_for_growth() { fail Refusal.full }
  shared_state.change(Shared, (state, tx) => {
    var reply = "OK", next_watch = watching
    match command {
      :open(parts) => state.open(edit tx, teacher, parts)
      :link(school) => reply = "OK {state.link(edit tx, teacher, school)}"
      :relink(school) => reply = "OK {state.relink(edit tx, teacher, school)}"
      :key(device) => reply = "OK {state.key_of(teacher, device)}"
      :study => state.start_study(edit tx, teacher)
      :mix(is_forced) => state.mix(edit tx, teacher, is_forced)
      :watch(wanted) => {
        next_watch = state.watch(teacher, wanted)
        if wanted is some(room) { reply = "OK\nWATCHING {room}" }
      }
      :tell(audience, text) => state.tell(edit tx, teacher, audience, text)
      :merge(from, into) => state.merge(edit tx, teacher, from, into)
      :remove(device) => state.remove(edit tx, teacher, device)
      :end => state.end(edit tx, teacher)
      :ping => reply = "PONG"
    }

    (reply, next_watch)
  })
}
