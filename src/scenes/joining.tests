// Devices that join, leave and come back.
import tasks
import server/scenarios { close, wait }
import ../main { with_server }
import ./clients {
  join, keep_alive, link, messages_in, open_lesson, receive, rooms_in, send, send_as_teacher,
}
import ./rosters {
  Roster, five, from_school, get_ready, mix, six, start_lesson, study, three, three_with_a_pair,
}

with scenarios

test "the teacher sees who joins from each school, and so does a teacher who comes back" {
  with_server(() => {
    open_lesson("kim")
    open_lesson("lee")
    (oak, elm) = (link("kim", "oak"), link("kim", "elm"))
    expect link("kim", "Oak") == oak and elm != oak

    join(oak, "ann bo")
    expect send("second", "JOIN {elm} CY ann")[0].starts_with("OK 2")
    devices: List<Text> = [
      "DEVICE 1 oak ann,bo en listener - online",
      "DEVICE 2 elm ann cy listener - online",
    ]
    expect receive("kim") == devices
    expect receive("lee").is_empty()

    close("kim")
    expect send("kim", "TEACH kim-0123456789abcdef")[2..] == devices
  })
}

test "a device can't send the teacher's commands" {
  with_server(() => {
    open_lesson("kim")
    join(link("kim", "oak"), "ann")
    expect send("ann", "LINK elm") == ["ERR bad_line"]
  })
}

test "a pupil who joins on two devices at once gets only one" {
  with_server(() => {
    open_lesson("kim")
    oak = link("kim", "oak")
    replies = simulate(only: [], () => tasks.map(["ann bo", "cy ANN"], pupils => {
      send(pupils, "JOIN {oak} en {pupils}")[0]
    }))

    expect replies.count(reply => reply.starts_with("OK 1")) == 1
    expect replies.has("ERR name_taken")
  })
}

// ## Leaving and coming back

test "a device is away once it hangs up, or has been silent for 30 seconds" {
  with_server(() => {
    start_lesson(three, :lobby)
    close("ann")
    expect receive("kim") == ["DEVICE 1 oak ann en listener - away"]

    wait(25s)
    expect send("cy", "PING") == ["PONG"]
    expect receive("kim").is_empty()
    wait(6s)
    expect receive("kim") == ["DEVICE 2 oak bo en listener - away"]
    expect receive("bo") == ["BYE silent"]
  })
}

test "a device that falls behind for a while in a busy room stays connected" {
  with_server(() => {
    start_lesson(three_with_a_pair, :study)
    _ = keep_alive(["ann bo", "cy", "di"], 60)
    for _ in 0..40 { expect send("ann bo", "SAY {"x".repeat(2000)}").has("OK") }
    wait(10s)
    expect messages_in(send("di", "PING")).size == 40
  })
}

test "a device that loses power in a busy room is missed after 30 seconds too" {
  with_server(() => {
    start_lesson(three_with_a_pair, :study)
    _ = send("di", "PING")
    _ = keep_alive(["ann bo", "cy"], 20)
    _ = receive("kim")

    // This is more than Di's connection can hold unread, so the relay waits to send it.
    for _ in 0..40 { expect send("ann bo", "SAY {"x".repeat(2000)}").has("OK") }
    expect receive("kim").is_empty()
    _ = keep_alive(["ann bo", "cy"], 10)
    expect receive("kim") == ["DEVICE 3 oak di en student:roots 1 away"]
  })
}

test "a device comes back with its key, which the teacher can look up" {
  with_server(() => {
    open_lesson("kim")
    key = join(link("kim", "oak"), "ann")
    close("ann")
    _ = receive("kim")

    expect send("kim", "KEY 1") == ["OK {key}"]
    expect send("kim", "KEY {each(0, 2)}") == ["ERR no_device"]
    expect send("ann", "RESUME {key}") == ["OK 1 {key}"]
    expect receive("kim") == ["DEVICE 1 oak ann en listener - online"]
  })
}

test "a device that comes back before it's missed replaces its old connection, and stays online" {
  with_server(() => {
    open_lesson("kim")
    key = join(link("kim", "oak"), "ann")
    _ = receive("kim")

    replies = simulate(only: [], () => tasks.map_index(2, i => {
      send("again{i}", "RESUME {key}") + receive("again{i}")
    }))

    expect replies.count(lines => lines.has("BYE replaced")) == 1
    expect receive("ann") == ["BYE replaced"]
    wait(10s)
    expect receive("kim").is_empty()
  })
}

// ## Arriving after the mix

test "a latecomer isn't put in a mixed room where everyone is overdue" {
  with_server(() => {
    start_lesson(five, :mixed)
    _ = keep_alive(["ann", "di", "ed"], 20)
    expect send("flo", "JOIN {link("kim", "oak")} en flo")[1] == "ROOM 3 mixed"
  })
}

test "a device that comes back without a room isn't put in one where everyone is overdue" {
  with_server(() => {
    keys = start_lesson(six, :lobby)
    close("flo")
    study(five)
    mix(five)

    _ = keep_alive(["ann", "di", "ed"], 20)
    expect send("flo", "RESUME {keys["flo"]}")[1] == "ROOM 3 mixed"
    expect send_as_teacher("MIX") == ["ERR unheard"]
  })
}

test "an expert who missed the mix comes back to a room that lacks their part, in any language" {
  with_server(() => {
    roster = Roster {
      devices: three.devices + from_school("oak", ["di", "ed"], language: "fr"),
      study_rooms: ["1: 1 3", "2: 2", "3: 4", "4: 5"],
    }

    keys = start_lesson(roster, :study)
    get_ready(roster.names())
    close("cy")
    expect rooms_in(send_as_teacher("MIX")) == ["5: 1 2", "6: 4 5"]

    close("ed")
    expect receive("kim").last() == "GAPS 6:roots"
    expect send("cy", "RESUME {keys["cy"]}")[1] == "ROOM 6 mixed"
    expect receive("kim") == ["DEVICE 3 oak cy en expert:roots 6 online", "GAPS none"]
  })
}
