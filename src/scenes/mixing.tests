// MIX, and when it is refused.
import tasks
import server/scenarios { close, wait, write_bytes }
import ../main { with_server }
import ./clients {
  keep_alive, messages_in, receive, rooms_in, say, send, send_as_teacher, skip_news,
}
import ./rosters {
  Roster, five, four, from_school, get_ready, numbered_pupils, start_lesson, three,
  three_with_a_pair,
}

with scenarios

test "the teacher sees who is mixed into which room" {
  with_server(() => {
    start_lesson(five, :study)
    get_ready(five.names())
    expect send_as_teacher("MIX") == [
      "OK",
      "LESSON mixed roots,leaves",
      "DEVICE 1 oak ann en expert:roots 3 online",
      "DEVICE 2 oak bo en expert:leaves 4 online",
      "DEVICE 3 oak cy en expert:roots 4 online",
      "DEVICE 4 oak di en expert:leaves 3 online",
      "DEVICE 5 oak ed en expert:roots 3 online",
      "GAPS none",
    ]
  })
}

test "the teacher has to insist on mixing before everyone is ready, and is told what's lacking" {
  with_server(() => {
    start_lesson(three_with_a_pair, :study)
    expect send("ann bo", "READY roots").has("OK")
    _ = receive("kim")
    _ = receive("cy")

    expect send("kim", "MIX") == ["ERR not_ready"]
    expect send("kim", "MIX anyway") == [
      "OK",
      "LESSON mixed roots,leaves",
      "DEVICE 1 oak ann,bo en expert:roots 3 online",
      "DEVICE 2 oak cy en listener 3 online",
      "DEVICE 3 oak di en listener 3 online",
      "GAPS 3:leaves",
    ]
    expect receive("cy") == [
      "ROOM 3 mixed",
      "HERE 1 oak ann,bo en expert:roots",
      "HERE 2 oak cy en listener",
      "HERE 3 oak di en listener",
    ]

    close("ann bo")
    expect receive("kim").last() == "GAPS 3:roots,leaves"
  })
}

test "a READY that crosses with the mix either counts or is refused" {
  with_server(() => {
    start_lesson(three_with_a_pair, :study)
    (ready, mixed) = simulate(
      only: [],
      () => tasks.all(
        () => send("cy", "READY leaves") + receive("cy"),
        () => send("kim", "MIX anyway") + receive("kim"),
      ),
    )
    expect ready.has("OK") != ready.has("ERR not_studied")
    expect mixed.last() == if ready.has("OK") { "GAPS 3:roots" } else { "GAPS 3:roots,leaves" }
  })
}

test "a mix keeps together the only two experts in a language" {
  with_server(() => {
    roster = Roster {
      devices: from_school("oak", ["ann", "bo"])
        + from_school("oak", ["cy", "di"], language: "cy")
        + from_school("oak", ["ed", "flo", "gus"], language: "fr"),
      study_rooms: ["1: 3", "2: 4", "3: 1", "4: 2", "5: 5 7", "6: 6"],
    }

    start_lesson(roster, :study)
    get_ready(roster.names()[..5])

    mixed = send_as_teacher("MIX anyway")
    expect rooms_in(mixed) == ["7: 3 4 5 6 7", "8: 1 2"]
    expect mixed.last() == "GAPS none"
  })
}

test "a mix goes ahead while most experts are away, and the next makes new, empty rooms" {
  with_server(() => {
    names = numbered_pupils(8)
    roster = Roster {
      devices: from_school("oak", names),
      study_rooms: ["1: 1 3 5 7", "2: 2 4 6 8"],
    }

    keys = start_lesson(roster, :study)
    get_ready(names)
    for name in names[2..] { close(name) }
    first = send_as_teacher("MIX")
    expect first[0] == "OK"

    for name in names[2..] {
      expect send(name, "RESUME {keys[name]}")[1] == "ROOM 3 mixed"
    }

    expect rooms_in(first + receive("kim")) == ["3: 1 2 3 4 5 6 7 8"]
    _ = keep_alive(names, 18)
    expect receive("kim").is_empty()

    say("p1", "one")
    skip_news(names)
    second = send("kim", "MIX")
    expect second[0] == "OK" and rooms_in(second) == ["4: 1 2", "5: 3 4", "6: 5 6", "7: 7 8"]
    for name in names { expect messages_in(receive(name)).is_empty() }
    expect send("kim", "WATCH 3") == ["OK", "WATCHING 3", "PAST 1 oak p1 one"]
  })
}

// ## What holds up a plain MIX

// Ann and Bo are ready, and Cy hangs up while studying roots in room 1. Returns Cy's key.
fn lose_a_student() -> ignorable Text {
  keys = start_lesson(three, :study)
  get_ready(["ann", "bo"])
  close("cy")
  keys["cy"]
}

test "a student who is away holds up the mix, and still has their part when they're back" {
  with_server(() => {
    key = lose_a_student()
    expect send_as_teacher("MIX") == ["ERR student_away"]
    expect send("again", "TEACH kim-0123456789abcdef")[1] == "LESSON study roots,leaves"

    expect send("cy", "RESUME {key}")[1] == "ROOM 1 study roots"
    expect receive("kim") == ["DEVICE 3 oak cy en student:roots 1 online"]
    expect send_as_teacher("MIX") == ["ERR not_ready"]
    expect send("cy", "READY roots").has("OK")
    expect send_as_teacher("MIX")[0] == "OK"
  })
}

test "the teacher can insist on mixing without a student who is away, who then holds nothing up" {
  with_server(() => {
    lose_a_student()
    expect send_as_teacher("MIX") == ["ERR student_away"]
    mixed = send_as_teacher("MIX anyway")
    expect mixed[0] == "OK" and mixed.has("DEVICE 3 oak cy en listener - away")
    expect send_as_teacher("MIX")[0] == "OK"
  })
}

test "a student who loses power holds up the mix both before and after they're missed" {
  with_server(() => {
    start_lesson(three, :study)
    get_ready(["ann", "bo"])
    for refusal in ["not_ready", "not_ready", "student_away", "student_away", "student_away"] {
      _ = keep_alive(["ann", "bo"], 10)
      expect send_as_teacher("MIX") == ["ERR {refusal}"]
    }
  })
}

test "a refusal names those who aren't ready, and then those who are away, before an overdue expert" {
  with_server(() => {
    start_lesson(four, :study)
    get_ready(["ann", "bo"])
    close("cy")
    wait(3s)
    _ = keep_alive(["ann", "di"], 10)
    expect send_as_teacher("MIX") == ["ERR not_ready"]

    expect send("di", "READY leaves").has("OK")
    expect send_as_teacher("MIX") == ["ERR student_away"]
  })
}

test "a MIX that crosses with a student's READY and hanging up never costs them their part" {
  with_server(() => {
    start_lesson(three, :study)
    get_ready(["ann", "bo"])
    _ = receive("kim")
    is_ready = each(false, true)
    (_, lines) = simulate(
      only: [],
      () => tasks.all(
        () => {
          if is_ready { expect send("cy", "READY roots").has("OK") }
          close("cy")
        },
        () => send("kim", "MIX") + receive("kim"),
      ),
    )
    expect not lines.any(line => line.contains("listener"))
    expect is_ready or not lines.has("OK")
  })
}

// Four devices are ready. Cy, an expert on roots, then says nothing for 20 s.
fn make_an_expert_overdue() {
  start_lesson(four, :study)
  get_ready(four.names())
  _ = keep_alive(["ann", "bo", "di"], 20)
}

test "an overdue expert holds up the mix until they're heard from, or the teacher insists" {
  with_server(() => {
    make_an_expert_overdue()
    expect send_as_teacher("MIX") == ["ERR unheard"]

    is_heard = each(true, false)
    if is_heard { expect send("cy", "PING").has("PONG") }
    mixed = send_as_teacher(if is_heard { "MIX" } else { "MIX anyway" })
    expect mixed[0] == "OK" and mixed.last() == "GAPS none"
    expect rooms_in(mixed) == ["3: 1 2", "4: 3 4"]
  })
}

test "an expert who stays overdue holds up the mix until they're missed, and is then left out" {
  with_server(() => {
    make_an_expert_overdue()
    expect send_as_teacher("MIX") == ["ERR unheard"]

    _ = keep_alive(["ann", "bo", "di"], 10)
    wait(1s)
    mixed = send_as_teacher("MIX")
    expect mixed[0] == "OK" and mixed.last() == "GAPS none"
    expect rooms_in(mixed) == ["3: 1 2 4"]
  })
}

test "12 seconds of an expert's silence hold up a later mix too, and a listener's silence doesn't" {
  with_server(() => {
    start_lesson(three, :study)
    get_ready(["ann", "bo"])
    expect send_as_teacher("MIX anyway").has("DEVICE 3 oak cy en listener 3 online")

    (silence, reply) = each((11s, "OK"), (12s, "ERR unheard"))
    wait(5s)
    for name in ["ann", "bo"] { _ = send(name, "PING") }
    wait(silence)
    expect send("kim", "MIX")[0] == reply
  })
}

test "an expert who trickles an unfinished line holds up the mix, and is away after 30 seconds" {
  with_server(() => {
    roster = Roster { devices: from_school("oak", ["ann", "bo"]), study_rooms: ["1: 1", "2: 2"] }
    start_lesson(roster, :study)
    get_ready(roster.names())
    expect send("ann", "PING") == ["PONG"]
    _ = tasks.all(
      () => keep_alive(["bo"], 29),
      () => {
        wait(4s)
        for _ in 0..6 { expect write_bytes("ann", "x", 4s).bytes().is_empty() }
        expect write_bytes("ann", "x", 1500ms).bytes().is_empty()
        expect write_bytes("ann", "", 1s).bytes() == "BYE silent\n"
      },
      () => {
        wait(15s)
        expect send_as_teacher("MIX") == ["ERR unheard"]
      },
    )

    expect receive("kim") == ["DEVICE 1 oak ann en expert:roots 1 away"]
    expect send("kim", "MIX")[0] == "OK"
  })
}
