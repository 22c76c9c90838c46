// What a repair does, and when, after devices have come or gone.
import server/scenarios { close, wait }
import ../main { with_server }
import ./clients { keep_alive, key_of, messages_in, receive, say, send }
import ./rosters {
  Roster, five, four, from_school, numbered_pupils, start_lesson, three, three_schools,
  three_with_a_pair,
}

with scenarios

// ## In mixed rooms

test "when a school loses power, the teacher is told, spares fill in, and they get the conversation" {
  with_server(() => {
    keys = start_lesson(three_schools, :mixed)
    _ = send("elm1", "SAY Leaves make sugar.")
    _ = send("oak0", "SAY From what?")
    survivors = keys.keys().filter(name => not name.starts_with("elm"))

    // Elm's devices send nothing more, and don't close their connections.
    _ = keep_alive(survivors, 40)
    losses = receive("kim")
    expect losses.count(line => line.starts_with("DEVICE")) == 4
    expect losses.last() == "GAPS 5:leaves 6:leaves 7:roots 8:roots"

    heard = keep_alive(survivors, 20)
    expect receive("kim") == [
      "DEVICE 9 ash ash0 en expert:roots 7 online",
      "DEVICE 10 ash ash1 en expert:leaves 5 online",
      "DEVICE 11 ash ash2 en expert:roots 8 online",
      "DEVICE 12 ash ash3 en expert:leaves 6 online",
      "GAPS none",
    ]
    expect heard["ash1"] == [
      "ROOM 5 mixed",
      "HERE 1 oak oak0 en expert:roots",
      "HERE 10 ash ash1 en expert:leaves",
      "PAST 6 elm elm1 Leaves make sugar.",
      "PAST 1 oak oak0 From what?",
    ]
    expect heard["oak0"] == ["GONE 9", "HERE 10 ash ash1 en expert:leaves"]

    // Ash0 has left room 5, and hears no more of it.
    expect messages_in(send("oak0", "SAY Welcome.")).size == 1
    expect receive("ash0").is_empty()

    // The power comes back. Elm's pupils return to their rooms, and nobody else moves.
    close("elm1")
    expect send("elm1", "RESUME {keys["elm1"]}")[1] == "ROOM 5 mixed"
    _ = keep_alive(survivors + ["elm1"], 20)
    expect receive("kim") == ["DEVICE 6 elm elm1 en expert:leaves 5 online", "GAPS none"]
  })
}

test "with no spares left, nobody moves, and the teacher can mix again" {
  with_server(() => {
    keys = start_lesson(three_schools, :mixed)
    for name in keys.keys()[4..] { close(name) }
    expect receive("kim").last() == "GAPS 5:leaves 6:leaves 7:roots 8:roots"

    _ = keep_alive(keys.keys()[..4], 20)
    expect receive("kim").is_empty()
    expect send("kim", "MIX").last() == "GAPS none"
  })
}

test "a device that's back within a few seconds makes nobody move" {
  with_server(() => {
    keys = start_lesson(three_schools, :mixed)
    close("elm1")
    expect receive("kim").last() == "GAPS 5:leaves"

    wait(5s)
    _ = send("elm1", "RESUME {keys["elm1"]}")
    _ = keep_alive(keys.keys(), 20)
    expect receive("kim") == ["DEVICE 6 elm elm1 en expert:leaves 5 online", "GAPS none"]
  })
}

test "an expert who comes back frees a spare, and the room that it leaves is told without asking" {
  with_server(() => {
    start_lesson(five, :mixed)
    key = key_of(1)
    for name in ["ann", "cy"] { close(name) }
    _ = keep_alive(["bo", "di", "ed"], 20)
    expect receive("kim").last() == "GAPS 4:roots"

    _ = send("ann", "RESUME {key}")
    _ = receive("kim")
    _ = keep_alive(["ann", "bo", "di", "ed"], 10)
    for name in ["ann", "bo", "di", "ed"] { _ = send(name, "PING") }
    wait(6s)
    expect receive("kim") == ["DEVICE 5 oak ed en expert:roots 4 online", "GAPS none"]
    expect receive("di") == ["GONE 5"]
  })
}

// ## While a device is overdue

test "a repair doesn't take a room's expert when the other has lost power and isn't yet missed" {
  with_server(() => {
    start_lesson(five, :mixed)
    (unplugged, other, report) = each(
      ("ann", "ed", "DEVICE 1 oak ann en expert:roots 3 away"),
      ("ed", "ann", "DEVICE 5 oak ed en expert:roots 3 away"),
    )
    close("cy")
    _ = send(unplugged, "PING")
    expect receive("kim").last() == "GAPS 4:roots"

    _ = keep_alive(["bo", "di", other], 60)
    expect receive("kim") == [report, "GAPS 4:roots"]
  })
}

test "a repair doesn't send a spare to a room where everyone is overdue" {
  with_server(() => {
    start_lesson(five, :mixed)
    close("cy")
    _ = send("bo", "PING")
    expect receive("kim").last() == "GAPS 4:roots"

    _ = keep_alive(["ann", "di", "ed"], 60)
    expect receive("kim") == ["DEVICE 2 oak bo en expert:leaves 4 away", "GAPS none"]
  })
}

test "an overdue room gets its spare as soon as it's heard from" {
  with_server(() => {
    start_lesson(five, :mixed)
    close("cy")
    _ = receive("kim")
    _ = keep_alive(["ann", "di", "ed"], 20)
    expect receive("kim").is_empty()

    for name in ["ann", "ed", "bo"] { _ = send(name, "PING") }
    wait(1s)
    expect receive("kim") == ["DEVICE 5 oak ed en expert:roots 4 online", "GAPS none"]
  })
}

test "a repair that was held up by an overdue device goes ahead as soon as it sends any line" {
  with_server(() => {
    start_lesson(five, :mixed)
    close("cy")
    _ = receive("kim")
    _ = keep_alive(["bo", "di", "ed"], 20)
    expect receive("kim").is_empty()

    _ = send("ann", each("PING", "SAY Sorry.", "nonsense"))
    wait(1s)
    expect receive("kim") == ["DEVICE 5 oak ed en expert:roots 4 online", "GAPS none"]
  })
}

// ## Languages

test "a repair leaves a room its only expert in a language, when another spare would do as well" {
  with_server(() => {
    names: List<Text> = List.filled_by(14, id => if id == 6 { "a7" } else { "a{id + 1} b{id + 1}" })
    roster = Roster {
      devices: from_school("oak", names[..6])
        + from_school("elm", names[6..12])
        + from_school("oak", names[12..], language: "cy"),
      study_rooms: ["1: 13", "2: 14", "3: 3 7 11", "4: 1 5 9", "5: 4 8 12", "6: 2 6 10"],
      mixed_rooms: ["7: 1 6 9", "8: 3 8 11", "9: 4 5 10", "10: 2 7 12 13 14"],
    }

    start_lesson(roster, :mixed)

    close(names[4])
    expect receive("kim").last() == "GAPS 9:roots"
    _ = keep_alive(names.filter(name => name != names[4]), 20)
    expect receive("kim") == ["DEVICE 9 elm a9,b9 en expert:roots 9 online", "GAPS none"]
  })
}

test "a repair takes a room's only expert in a language, if no other spare speaks it" {
  with_server(() => {
    roster = Roster {
      devices: four.devices + from_school("oak", ["ed", "flo"], language: "cy"),
      study_rooms: ["1: 5", "2: 6", "3: 1 3", "4: 2 4"],
      mixed_rooms: ["5: 1 2", "6: 3 4", "7: 5 6"],
    }

    start_lesson(roster, :mixed)
    expect send("kim", "MERGE 7 5")[0] == "OK"

    close("cy")
    expect receive("kim").last() == "GAPS 6:roots"
    _ = keep_alive(roster.names().filter(name => name != "cy"), 20)
    expect receive("kim") == ["DEVICE 1 oak ann en expert:roots 6 online", "GAPS none"]
  })
}

test "a repair fills one gap at a time, and doesn't save a spare for a later room's language" {
  with_server(() => {
    roster = Roster {
      devices: from_school("oak", numbered_pupils(10))
        + from_school("oak", ["a11 b11", "a12 b12", "a13 b13", "a14 b14"], language: "cy"),
      study_rooms: ["1: 11 13", "2: 12 14", "3: 1 3 5 7 9", "4: 2 4 6 8 10"],
      mixed_rooms: ["5: 1 2", "6: 3 4", "7: 11 12", "8: 5 6", "9: 7 8", "10: 9 10", "11: 13 14"],
    }

    start_lesson(roster, :mixed)
    for rooms in ["7 5", "9 8", "11 10"] { expect send("kim", "MERGE {rooms}")[0] == "OK" }

    lost: List<Text> = ["p1", "p3", "a11 b11", "a14 b14"]
    for name in lost { close(name) }
    expect receive("kim").last() == "GAPS 5:roots 6:roots"

    _ = keep_alive(roster.names().filter(name => not lost.has(name)), 20)
    expect receive("kim") == [
      "DEVICE 7 oak p7 en expert:roots 5 online",
      "DEVICE 9 oak p9 en expert:roots 6 online",
      "GAPS none",
    ]
  })
}

// ## During study

test "a repair doesn't switch a part's student when the other has lost power and isn't yet missed" {
  with_server(() => {
    start_lesson(three_with_a_pair, :study)
    (unplugged, other, report) = each(
      ("ann bo", "di", "DEVICE 1 oak ann,bo en student:roots 1 away"),
      ("di", "ann bo", "DEVICE 3 oak di en student:roots 1 away"),
    )
    close("cy")
    _ = send(unplugged, "PING")
    _ = receive("kim")

    _ = keep_alive([other], 60)
    expect receive("kim") == [report]
  })
}

test "a switch that was held up by an overdue student goes ahead as soon as they're heard from" {
  with_server(() => {
    start_lesson(three_with_a_pair, :study)
    close("cy")
    _ = receive("kim")
    _ = keep_alive(["di"], 20)
    expect receive("kim").is_empty()

    for name in ["di", "ann bo"] { _ = send(name, "PING") }
    wait(1s)
    expect receive("kim") == ["DEVICE 3 oak di en student:leaves 3 online"]
  })
}

test "a roommate who has lost power keeps a lone student waiting, until they're away" {
  with_server(() => {
    roster = Roster {
      devices: from_school("oak", numbered_pupils(12)),
      study_rooms: ["1: 1 5 9", "2: 3 7 11", "3: 2 6 10", "4: 4 8 12"],
    }

    start_lesson(roster, :study)
    close("p9")
    _ = send("p5", "PING")
    survivors = roster.names().filter(name => name != "p5" and name != "p9")

    expect keep_alive(survivors, 40)["p1"] + receive("p1") == ["GONE 9", "GONE 5"]
    expect keep_alive(survivors, 7)["p1"].is_empty()
    expect receive("p1")[0] == "ROOM 2 study roots"
  })
}

test "a switched student starts in an empty room, and isn't switched back" {
  with_server(() => {
    keys = start_lesson(three, :study)
    say("bo", "green")
    expect send("bo", "READY leaves").has("OK")
    close("bo")
    expect keep_alive(["ann", "cy"], 20)["cy"].is_empty()
    expect receive("cy") == ["ROOM 3 study leaves", "HERE 3 oak cy en student:leaves"]

    expect send("bo", "RESUME {keys["bo"]}")[1] == "ROOM 2 study leaves"
    expect keep_alive(three.names(), 20)["cy"].is_empty()
    expect receive("cy") == [
      "ROOM 2 study leaves",
      "HERE 2 oak bo en expert:leaves",
      "HERE 3 oak cy en student:leaves",
      "PAST 2 oak bo green",
    ]
    expect send("cy", "READY roots") == ["ERR not_studied"]
  })
}
