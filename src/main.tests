// These tests run the real main on a simulated network and clock.
import tasks
import server/scenarios { checkpoint, close, send_sigterm, wait, write_bytes }
import ./scenes/clients {
  join, keep_alive, key_of, link, messages_in, open_lesson, receive, rooms_in, send,
  send_as_teacher, sign_in,
}
import ./scenes/rosters {
  Roster, five, four, from_school, get_ready, start_lesson, three, three_schools, three_with_a_pair,
}

with scenarios

pub fn with_server(scene: fn()) {
  teachers = "TEACHERS=kim:kim-0123456789abcdef,lee:lee-0123456789abcdef"
  scenarios.run(main, settings: [teachers, "--listen", "127.0.0.1:8090"], scene)
}

test "each teacher can open one lesson, of 2 to 16 different parts" {
  with_server(() => {
    sign_in("kim")
    expect send("kim", "OPEN roots") == ["ERR bad_line"]
    expect send("kim", "OPEN roots Roots") == ["ERR repeated"]
    expect send("kim", "OPEN roots a,b") == ["ERR bad_name"]
    expect send("kim", "OPEN a b c d e f g h i j k l m n o p q") == ["ERR too_many"]
    expect send("kim", "OPEN a b c d e f g h i j k l m n o p")
      == ["OK", "LESSON lobby a,b,c,d,e,f,g,h,i,j,k,l,m,n,o,p"]
    expect send("kim", "OPEN roots leaves") == ["ERR lesson_open"]

    sign_in("lee")
    expect send("lee", "OPEN roots leaves") == ["OK", "LESSON lobby roots,leaves"]
  })
}

test "a bad first line closes the connection, and the lines after it aren't run" {
  with_server(() => {
    (line, answer) = each(
      ("TEACH guess", "ERR denied\n"),
      ("JOIN guess en ann", "ERR denied\n"),
      ("RESUME guess", "ERR denied\n"),
      ("OPEN roots leaves", "ERR bad_line\n"),
      ("", "ERR bad_line\n"),
    )
    reply = write_bytes("stranger", "{line}\nPING\n", 1s)
    expect reply.bytes() == answer
    expect reply.is_closed()
  })
}

test "a line that's too long closes the connection" {
  with_server(() => {
    sign_in("kim")
    expect send("kim", "x".repeat(2049)) == ["BYE too_long"]
  })
}

test "a shutdown doesn't wait for an idle client" {
  with_server(() => {
    sign_in("kim")
    since = checkpoint()
    send_sigterm()
    expect since.exit_codes() == [0]
    expect checkpoint().at - since.at < 1000
  })
}

test "ending a lesson dismisses its devices, and their codes and keys don't open the next" {
  with_server(() => {
    open_lesson("kim")
    oak = link("kim", "oak")
    key = join(oak, "ann")
    _ = receive("kim")

    expect send("kim", "END\nEND") == ["OK", "ENDED", "ERR no_lesson"]
    expect send("kim", "OPEN seeds fruit") == ["OK", "LESSON lobby seeds,fruit"]
    expect link("kim", "oak") != oak
    expect receive("ann") == ["BYE ended"]
    expect send("old key", "RESUME {key}") == ["ERR denied"]
    expect send("old code", "JOIN {oak} en bo") == ["ERR denied"]
  })
}

test "the teacher sees who is sent to study what" {
  with_server(() => {
    start_lesson(three_with_a_pair, :lobby)
    expect send("kim", "STUDY") == [
      "OK",
      "LESSON study roots,leaves",
      "DEVICE 1 oak ann,bo en student:roots 1 online",
      "DEVICE 2 oak cy en student:leaves 2 online",
      "DEVICE 3 oak di en student:roots 1 online",
    ]
    expect send("kim", "STUDY") == ["ERR wrong_phase"]
  })
}

test "a device is told its room, and who comes, goes and gets ready there" {
  with_server(() => {
    start_lesson(three_with_a_pair, :lobby)
    oak = link("kim", "oak")
    expect send("kim", "STUDY").has("OK")
    expect receive("ann bo") == [
      "ROOM 1 study roots",
      "HERE 1 oak ann,bo en student:roots",
      "HERE 3 oak di en student:roots",
    ]
    expect receive("cy") == ["ROOM 2 study leaves", "HERE 2 oak cy en student:leaves"]

    expect send("ann bo", "READY {each("leaves", "fruit")}") == ["ERR not_studied"]
    expect send("di", "READY Roots").has("OK")
    expect receive("ann bo") == ["HERE 3 oak di en expert:roots"]
    expect receive("kim") == ["DEVICE 3 oak di en expert:roots 1 online"]

    join(oak, "ed")
    close("di")
    expect receive("ann bo") == ["GONE 3"]
    expect receive("cy") == ["HERE 4 oak ed en student:leaves"]
  })
}

test "the teacher has to insist on mixing before everyone is ready, and is told what's lacking" {
  with_server(() => {
    start_lesson(three_with_a_pair, :study)
    expect send("ann bo", "READY roots").has("OK")
    _ = receive("kim")
    _ = receive("cy")

    expect send("kim", "MIX") == ["ERR not_ready"]
    expect send("kim", "MIX anyway") == [
      "OK",
      "LESSON mixed roots,leaves",
      "DEVICE 1 oak ann,bo en expert:roots 3 online",
      "DEVICE 2 oak cy en listener 3 online",
      "DEVICE 3 oak di en listener 3 online",
      "GAPS 3:leaves",
    ]
    expect receive("cy") == [
      "ROOM 3 mixed",
      "HERE 1 oak ann,bo en expert:roots",
      "HERE 2 oak cy en listener",
      "HERE 3 oak di en listener",
    ]

    close("ann bo")
    expect receive("kim").last() == "GAPS 3:roots,leaves"
  })
}

test "a READY that crosses with the mix either counts or is refused" {
  with_server(() => {
    start_lesson(three_with_a_pair, :study)
    (ready, mixed) = simulate(
      only: [],
      () => tasks.all(
        () => send("cy", "READY leaves") + receive("cy"),
        () => send("kim", "MIX anyway") + receive("kim"),
      ),
    )
    expect ready.has("OK") != ready.has("ERR not_studied")
    expect mixed.last() == if ready.has("OK") { "GAPS 3:roots" } else { "GAPS 3:roots,leaves" }
  })
}

test "when a school loses power, the teacher is told, spares fill in, and they get the conversation" {
  with_server(() => {
    keys = start_lesson(three_schools, :mixed)
    _ = send("elm1", "SAY Leaves make sugar.")
    _ = send("oak0", "SAY From what?")
    survivors = keys.keys().filter(name => not name.starts_with("elm"))

    // Elm's devices send nothing more, and don't close their connections.
    _ = keep_alive(survivors, 40)
    losses = receive("kim")
    expect losses.count(line => line.starts_with("DEVICE")) == 4
    expect losses.last() == "GAPS 5:leaves 6:leaves 7:roots 8:roots"

    heard = keep_alive(survivors, 20)
    expect receive("kim") == [
      "DEVICE 9 ash ash0 en expert:roots 7 online",
      "DEVICE 10 ash ash1 en expert:leaves 5 online",
      "DEVICE 11 ash ash2 en expert:roots 8 online",
      "DEVICE 12 ash ash3 en expert:leaves 6 online",
      "GAPS none",
    ]
    expect heard["ash1"] == [
      "ROOM 5 mixed",
      "HERE 1 oak oak0 en expert:roots",
      "HERE 10 ash ash1 en expert:leaves",
      "PAST 6 elm elm1 Leaves make sugar.",
      "PAST 1 oak oak0 From what?",
    ]
    expect heard["oak0"] == ["GONE 9", "HERE 10 ash ash1 en expert:leaves"]

    // Ash0 has left room 5, and hears no more of it.
    expect messages_in(send("oak0", "SAY Welcome.")).size == 1
    expect receive("ash0").is_empty()

    // The power comes back. Elm's pupils return to their rooms, and nobody else moves.
    close("elm1")
    expect send("elm1", "RESUME {keys["elm1"]}")[1] == "ROOM 5 mixed"
    _ = keep_alive(survivors + ["elm1"], 20)
    expect receive("kim") == ["DEVICE 6 elm elm1 en expert:leaves 5 online", "GAPS none"]
  })
}

test "with no spares left, nobody moves, and the teacher can mix again" {
  with_server(() => {
    keys = start_lesson(three_schools, :mixed)
    for name in keys.keys()[4..] { close(name) }
    expect receive("kim").last() == "GAPS 5:leaves 6:leaves 7:roots 8:roots"

    _ = keep_alive(keys.keys()[..4], 20)
    expect receive("kim").is_empty()
    expect send("kim", "MIX").last() == "GAPS none"
  })
}

test "a device that's back within a few seconds makes nobody move" {
  with_server(() => {
    keys = start_lesson(three_schools, :mixed)
    close("elm1")
    expect receive("kim").last() == "GAPS 5:leaves"

    wait(5s)
    _ = send("elm1", "RESUME {keys["elm1"]}")
    _ = keep_alive(keys.keys(), 20)
    expect receive("kim") == ["DEVICE 6 elm elm1 en expert:leaves 5 online", "GAPS none"]
  })
}

test "the teacher sees who is mixed into which room" {
  with_server(() => {
    start_lesson(five, :study)
    get_ready(five.names())
    expect send_as_teacher("MIX") == [
      "OK",
      "LESSON mixed roots,leaves",
      "DEVICE 1 oak ann en expert:roots 3 online",
      "DEVICE 2 oak bo en expert:leaves 4 online",
      "DEVICE 3 oak cy en expert:roots 4 online",
      "DEVICE 4 oak di en expert:leaves 3 online",
      "DEVICE 5 oak ed en expert:roots 3 online",
      "GAPS none",
    ]
  })
}

test "a repair doesn't take a room's expert when the other has lost power and isn't yet missed" {
  with_server(() => {
    start_lesson(five, :mixed)
    (silent, other, report) = each(
      ("ann", "ed", "DEVICE 1 oak ann en expert:roots 3 away"),
      ("ed", "ann", "DEVICE 5 oak ed en expert:roots 3 away"),
    )
    close("cy")
    _ = send(silent, "PING")
    expect receive("kim").last() == "GAPS 4:roots"

    _ = keep_alive(["bo", "di", other], 60)
    expect receive("kim") == [report, "GAPS 4:roots"]
  })
}

test "a repair doesn't send a spare to a room where everyone has fallen silent" {
  with_server(() => {
    start_lesson(five, :mixed)
    close("cy")
    _ = send("bo", "PING")
    expect receive("kim").last() == "GAPS 4:roots"

    _ = keep_alive(["ann", "di", "ed"], 60)
    expect receive("kim") == ["DEVICE 2 oak bo en expert:leaves 4 away", "GAPS none"]
  })
}

test "a room that had fallen silent gets its spare as soon as it's heard from" {
  with_server(() => {
    start_lesson(five, :mixed)
    close("cy")
    _ = receive("kim")
    _ = keep_alive(["ann", "di", "ed"], 20)
    expect receive("kim").is_empty()

    for name in ["ann", "ed", "bo"] { _ = send(name, "PING") }
    wait(1s)
    expect receive("kim") == ["DEVICE 5 oak ed en expert:roots 4 online", "GAPS none"]
  })
}

test "a repair that was held up by a late device goes ahead as soon as it sends any line" {
  with_server(() => {
    start_lesson(five, :mixed)
    close("cy")
    _ = receive("kim")
    _ = keep_alive(["bo", "di", "ed"], 20)
    expect receive("kim").is_empty()

    _ = send("ann", each("PING", "SAY Sorry.", "nonsense"))
    wait(1s)
    expect receive("kim") == ["DEVICE 5 oak ed en expert:roots 4 online", "GAPS none"]
  })
}

test "an expert who comes back frees a spare, and the room that it leaves is told without asking" {
  with_server(() => {
    start_lesson(five, :mixed)
    key = key_of(1)
    for name in ["ann", "cy"] { close(name) }
    _ = keep_alive(["bo", "di", "ed"], 20)
    expect receive("kim").last() == "GAPS 4:roots"

    _ = send("ann", "RESUME {key}")
    _ = receive("kim")
    _ = keep_alive(["ann", "bo", "di", "ed"], 10)
    for name in ["ann", "bo", "di", "ed"] { _ = send(name, "PING") }
    wait(6s)
    expect receive("kim") == ["DEVICE 5 oak ed en expert:roots 4 online", "GAPS none"]
    expect receive("di") == ["GONE 5"]
  })
}

test "a repair doesn't switch a part's student when the other has lost power and isn't yet missed" {
  with_server(() => {
    start_lesson(three_with_a_pair, :study)
    (silent, other, report) = each(
      ("ann bo", "di", "DEVICE 1 oak ann,bo en student:roots 1 away"),
      ("di", "ann bo", "DEVICE 3 oak di en student:roots 1 away"),
    )
    close("cy")
    _ = send(silent, "PING")
    _ = receive("kim")

    _ = keep_alive([other], 60)
    expect receive("kim") == [report]
  })
}

test "a switch that was held up by a late student goes ahead as soon as they're heard from" {
  with_server(() => {
    start_lesson(three_with_a_pair, :study)
    close("cy")
    _ = receive("kim")
    _ = keep_alive(["di"], 20)
    expect receive("kim").is_empty()

    for name in ["di", "ann bo"] { _ = send(name, "PING") }
    wait(1s)
    expect receive("kim") == ["DEVICE 3 oak di en student:leaves 3 online"]
  })
}

// ## What holds up a plain MIX

// Ann and Bo are ready, and Cy hangs up while studying roots in room 1. Returns Cy's key.
fn lose_a_student() -> ignorable Text {
  keys = start_lesson(three, :study)
  get_ready(["ann", "bo"])
  close("cy")
  keys["cy"]
}

test "a student who is away holds up the mix, and still has their part when they're back" {
  with_server(() => {
    key = lose_a_student()
    expect send_as_teacher("MIX") == ["ERR student_away"]
    expect send("again", "TEACH kim-0123456789abcdef")[1] == "LESSON study roots,leaves"

    expect send("cy", "RESUME {key}")[1] == "ROOM 1 study roots"
    expect receive("kim") == ["DEVICE 3 oak cy en student:roots 1 online"]
    expect send_as_teacher("MIX") == ["ERR not_ready"]
    expect send("cy", "READY roots").has("OK")
    expect send_as_teacher("MIX")[0] == "OK"
  })
}

test "the teacher can insist on mixing without a student who is away, who then holds nothing up" {
  with_server(() => {
    lose_a_student()
    expect send_as_teacher("MIX") == ["ERR student_away"]
    mixed = send_as_teacher("MIX anyway")
    expect mixed[0] == "OK" and mixed.has("DEVICE 3 oak cy en listener - away")
    expect send_as_teacher("MIX")[0] == "OK"
  })
}

test "a student who loses power holds up the mix both before and after they're missed" {
  with_server(() => {
    start_lesson(three, :study)
    get_ready(["ann", "bo"])
    for refusal in ["not_ready", "not_ready", "student_away", "student_away", "student_away"] {
      _ = keep_alive(["ann", "bo"], 10)
      expect send_as_teacher("MIX") == ["ERR {refusal}"]
    }
  })
}

test "a refusal names those who aren't ready, and then those who are away, before a silent expert" {
  with_server(() => {
    start_lesson(four, :study)
    get_ready(["ann", "bo"])
    close("cy")
    wait(3s)
    _ = keep_alive(["ann", "di"], 10)
    expect send_as_teacher("MIX") == ["ERR not_ready"]

    expect send("di", "READY leaves").has("OK")
    expect send_as_teacher("MIX") == ["ERR student_away"]
  })
}

test "a MIX that crosses with a student's READY and hanging up never costs them their part" {
  with_server(() => {
    start_lesson(three, :study)
    get_ready(["ann", "bo"])
    _ = receive("kim")
    is_ready = each(false, true)
    (_, lines) = simulate(
      only: [],
      () => tasks.all(
        () => {
          if is_ready { expect send("cy", "READY roots").has("OK") }
          close("cy")
        },
        () => send("kim", "MIX") + receive("kim"),
      ),
    )
    expect not lines.any(line => line.contains("listener"))
    expect is_ready or not lines.has("OK")
  })
}

// Four devices are ready. Cy, an expert on roots, then says nothing for 20 s.
fn silence_an_expert() {
  start_lesson(four, :study)
  get_ready(four.names())
  _ = keep_alive(["ann", "bo", "di"], 20)
}

test "a silent expert holds up the mix until they're heard from, or the teacher insists" {
  with_server(() => {
    silence_an_expert()
    expect send_as_teacher("MIX") == ["ERR unheard"]

    is_heard = each(true, false)
    if is_heard { expect send("cy", "PING").has("PONG") }
    mixed = send_as_teacher(if is_heard { "MIX" } else { "MIX anyway" })
    expect mixed[0] == "OK" and mixed.last() == "GAPS none"
    expect rooms_in(mixed) == ["3: 1 2", "4: 3 4"]
  })
}

test "an expert who stays silent holds up the mix until they're missed, and is then left out" {
  with_server(() => {
    silence_an_expert()
    expect send_as_teacher("MIX") == ["ERR unheard"]

    _ = keep_alive(["ann", "bo", "di"], 10)
    wait(1s)
    mixed = send_as_teacher("MIX")
    expect mixed[0] == "OK" and mixed.last() == "GAPS none"
    expect rooms_in(mixed) == ["3: 1 2 4"]
  })
}

test "12 seconds of an expert's silence hold up a later mix too, and a listener's silence doesn't" {
  with_server(() => {
    start_lesson(three, :study)
    get_ready(["ann", "bo"])
    expect send_as_teacher("MIX anyway").has("DEVICE 3 oak cy en listener 3 online")

    (silence, reply) = each((11s, "OK"), (12s, "ERR unheard"))
    wait(5s)
    for name in ["ann", "bo"] { _ = send(name, "PING") }
    wait(silence)
    expect send("kim", "MIX")[0] == reply
  })
}

// ## Languages

test "a repair leaves a room its only expert in a language, when another spare would do as well" {
  with_server(() => {
    names: List<Text> = List.filled_by(14, id => if id == 6 { "a7" } else { "a{id + 1} b{id + 1}" })
    roster = Roster {
      devices: from_school("oak", names[..6])
        + from_school("elm", names[6..12])
        + from_school("oak", names[12..], language: "cy"),
      study_rooms: ["1: 13", "2: 14", "3: 3 7 11", "4: 1 5 9", "5: 4 8 12", "6: 2 6 10"],
      mixed_rooms: ["7: 1 6 9", "8: 3 8 11", "9: 4 5 10", "10: 2 7 12 13 14"],
    }

    start_lesson(roster, :mixed)

    close(names[4])
    expect receive("kim").last() == "GAPS 9:roots"
    _ = keep_alive(names.filter(name => name != names[4]), 20)
    expect receive("kim") == ["DEVICE 9 elm a9,b9 en expert:roots 9 online", "GAPS none"]
  })
}

test "a repair takes a room's only expert in a language, if no other spare speaks it" {
  with_server(() => {
    roster = Roster {
      devices: four.devices + from_school("oak", ["ed", "flo"], language: "cy"),
      study_rooms: ["1: 5", "2: 6", "3: 1 3", "4: 2 4"],
      mixed_rooms: ["5: 1 2", "6: 3 4", "7: 5 6"],
    }

    start_lesson(roster, :mixed)
    expect send("kim", "MERGE 7 5")[0] == "OK"

    close("cy")
    expect receive("kim").last() == "GAPS 6:roots"
    _ = keep_alive(roster.names().filter(name => name != "cy"), 20)
    expect receive("kim") == ["DEVICE 1 oak ann en expert:roots 6 online", "GAPS none"]
  })
}

test "a mix keeps together the only two experts in a language" {
  with_server(() => {
    roster = Roster {
      devices: from_school("oak", ["ann", "bo"])
        + from_school("oak", ["cy", "di"], language: "cy")
        + from_school("oak", ["ed", "flo", "gus"], language: "fr"),
      study_rooms: ["1: 3", "2: 4", "3: 1", "4: 2", "5: 5 7", "6: 6"],
    }

    start_lesson(roster, :study)
    get_ready(roster.names()[..5])

    mixed = send_as_teacher("MIX anyway")
    expect rooms_in(mixed) == ["7: 3 4 5 6 7", "8: 1 2"]
    expect mixed.last() == "GAPS none"
  })
}
