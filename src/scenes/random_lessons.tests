// Random lessons, judged only by what the clients are told.
import server/scenarios { close, wait }
import ../main { with_server }
import ./clients { join, link, open_lesson, parts, receive, send }
import ./rosters { Phase }
import ./screens { DeviceScreen, TeacherScreen }

with scenarios

type Pupil = ann | bo | cy | di | ed | flo | gus
type Latecomer = hal | ivy | jo

// A position among the rooms that are open at the time.
type RoomChoice = Int where 0 <= it <= 2

type Step =
  | dial(Pupil)
  | hang_up(Pupil)
  | lose_power(Pupil)
  | say(Pupil)
  | ready(Pupil)
  | add(beside: Pupil, latecomer: Latecomer)
  | study
  | mix
  | watch(RoomChoice)
  | tell(RoomChoice)
  | tell_all
  | merge(from: RoomChoice, into: RoomChoice)
  | remove(Pupil)
  | pause

type Steps = List<Step> where it.size <= 16

// A device, which has no connection once it has hung up or lost power.
data Dialer {
  number: Text,
  key: Text,
  pupils: List<Text>,
  connection: Text?,
  screen: DeviceScreen = DeviceScreen {},
}

fn Dialer.who(self) -> Text { "{@number} oak {@pupils.join(",")}" }

type Classroom {
  code: Text,
  teacher: TeacherScreen = TeacherScreen {},
  dialers: Map<Pupil, Dialer> = Map(),
  said: Map<Text, List<Text>> = Map(),  // By room.
  watched_room: Text = "-",
  step_count: Int = 0,
}

fn Classroom.connected(self) -> List<Pupil> {
  @dialers.keys().filter(pupil => @dialers[pupil].connection is not none)
}

// Returns the room that the device was in when it was told OK, if it was.
fn Classroom.send_from(edit self, pupil: Pupil, line: Str) -> ignorable Text? {
  edit dialer = try @dialers.get(pupil)
  var room: Text? = none
  for answer in send(try dialer.connection, line) {
    dialer.screen.read(answer)
    if answer == "OK" { room = dialer.screen.room }
  }

  room
}

// Each call uses a new connection, so the last one may still be open.
fn Classroom.dial(edit self, pupil: Pupil) {
  connection = "{pupil.name}{@step_count}"
  language = if pupil is :ed | :flo { "cy" } else { "en" }
  lines = match @dialers.get(pupil) {
    some(known) => send(connection, "RESUME {known.key}")
    none => send(connection, "JOIN {@code} {language} {pupil.name}")
  }

  ["OK", number, key] = lines[0].words().list()[..] else panic("the device was refused")
  pupils: List<Text> = @dialers.get(pupil)?.pupils else [pupil.name]
  var dialer = Dialer { number, key, pupils, connection }
  for line in lines[1..] { dialer.screen.read(line) }
  @dialers[pupil] = dialer
}

fn Classroom.add(edit self, beside: Pupil, name: Str) {
  is_taken = @dialers.any((_, it) => it.pupils.has(name))
  edit dialer = @dialers.get(beside) else return
  is_expert = @teacher.rows[dialer.number].role.starts_with("expert:")
  var reply = ""
  for line in send(dialer.connection else return, "ADD {name}") {
    if line == "OK" or line.starts_with("ERR ") {
      reply.add(line)
    } else {
      dialer.screen.read(line)
    }
  }

  expect reply
    == if is_taken { "ERR name_taken" } else if is_expert { "ERR not_studied" } else { "OK" }
  if reply == "OK" { dialer.pupils.push(name) }
}

// Returns the reply.
fn Classroom.ask(edit self, command: Str) -> Text {
  var reply = ""
  for line in send("kim", command) {
    if line == "OK" or line.starts_with("ERR ") { reply.add(line) } else { @teacher.read(line) }
  }

  reply
}

fn Classroom.tell(edit self, audience: Str, rooms: [Int]) {
  reply = @ask("TELL {audience} step {@step_count}")
  expect reply == if @teacher.phase == "lobby" { "ERR wrong_phase" } else { "OK" }
  for room in rooms {
    @said.get_or_insert("{room}", []).push("0 - teacher step {@step_count}")
  }
}

fn Classroom.merge(edit self, from: Int, into: Int) {
  reply = @ask("MERGE {from} {into}")
  if @teacher.phase != "mixed" {
    expect reply == "ERR wrong_phase"
  } else if from == into {
    expect reply == "ERR repeated"
  } else if reply == "ERR unheard" {
    expect @connected().all(pupil => @dialers[pupil].screen.room != "{into}")
  } else {
    expect reply == "OK" and @teacher.rooms().has(into) and not @teacher.open_rooms().has(from)
  }
}

// If the pupil dials again, it's as a new device.
fn Classroom.remove(edit self, pupil: Pupil) {
  dialer = @dialers.swap_remove(pupil) else return
  expect @ask("REMOVE {dialer.number}") == "OK"
  if dialer.connection is some(connection) { expect receive(connection).last() == "BYE removed" }
  expect send("removed{@step_count}", "RESUME {dialer.key}") == ["ERR denied"]
}

fn Classroom.take_step(edit self, step: Step) {
  @step_count += 1
  rooms = @teacher.open_rooms()
  match step {
    :dial(pupil) => @dial(pupil)
    :hang_up(pupil) | :lose_power(pupil) => if edit @dialers.get(pupil) is some(dialer) {
      if dialer.connection.take() is some(connection) and step is :hang_up(_) { close(connection) }
    }
    :say(pupil) => if @send_from(pupil, "SAY step {@step_count}") is some(room) {
      message = "{@dialers[pupil].who()} step {@step_count}"
      @said.get_or_insert(room, []).push(message)
    }
    :ready(pupil) => for part in parts { @send_from(pupil, "READY {part}") }
    :add(beside, latecomer) => @add(beside, latecomer.name)
    :study => for line in send("kim", "STUDY") { @teacher.read(line) }
    :mix => for line in send("kim", "MIX anyway") { @teacher.read(line) }
    :watch(choice) => if rooms.get(choice) is some(room) {
      expect @ask("WATCH {room}") == "OK"
      @watched_room = "{room}"
    }
    :tell(choice) => if rooms.get(choice) is some(room) { @tell("{room}", [room]) }
    :tell_all => @tell("all", rooms)
    :merge(from, into) => if max(from, into) < rooms.size { @merge(rooms[from], rooms[into]) }
    :remove(pupil) => @remove(pupil)
    :pause => wait(8s)
  }

  @listen()
  @check()
  for pupil in @connected() { @send_from(pupil, "PING") }
}

// Reads until nobody has news. It sends nothing, so a connection that wasn't woken stays behind.
fn Classroom.listen(edit self) {
  var has_news = true
  while has_news {
    news = receive("kim")
    for line in news { @teacher.read(line) }
    has_news = not news.is_empty()
    for _, edit dialer in @dialers {
      for line in receive(dialer.connection else continue) {
        dialer.screen.read(line)
        has_news = true
      }
    }
  }
}

fn Classroom.check(self) {
  expect @teacher.gaps == @teacher.true_gaps(parts)
  expect @teacher.rows.size == @dialers.size
  expect @teacher.messages == (@said.get(@watched_room) else [])
  for pupil in @connected() {
    Dialer { number, screen, .. } = @dialers[pupil]
    row = @teacher.rows[number]
    expect row.who == @dialers[pupil].who() and row.is_online and row.room == screen.room
    expect screen.messages == (@said.get(screen.room) else [])
    if @teacher.phase == "lobby" { continue }

    part = row.role.cut(':').1 else ""
    expect screen.topic == if @teacher.phase == "mixed" { "mixed" } else { "study {part}" }
    members = @teacher.members(row.room).map(it => "HERE {it.who} {it.language} {it.role}")
    expect screen.members.values().sorted() == members.sorted()
  }
}

test "every client has its own room's news and no other, and losses end in a repair" (
  start: Phase,
  steps: Steps,
) {
  set_time_limit(120s)
  with_server(() => {
    // Another lesson has the same school, pupil and room numbers.
    open_lesson("lee")
    join(link("lee", "oak"), "ann")
    expect send("lee", "STUDY").has("OK") and send("ann", "SAY elsewhere").has("OK")

    open_lesson("kim")
    var class = Classroom { code: link("kim", "oak"), teacher: TeacherScreen { phase: "lobby" } }
    first_six = Pupil.all[..6]
    var opening: List<Step> = first_six.map(pupil => Step.dial(pupil))
    if start is not :lobby { opening += [:study, :say(:ann)] }
    if start is :mixed {
      opening += first_six.map(pupil => Step.ready(pupil)) + [:mix, :say(:ann), :say(:bo)]
    }

    // The pauses are long enough to miss a device, and then to repair.
    for step in opening + steps + List.filled(6, Step.pause) { class.take_step(step) }

    screen = class.teacher
    expect screen.rows.count((_, row) => row.is_online) == class.connected().size
    if screen.phase != "mixed" { return }
    for part in parts {
      counts = screen.rooms().map(room => screen.expert_count(room, part))
      expect not (counts.has(0) and counts.any(count => count > 1))
    }
  })
}
