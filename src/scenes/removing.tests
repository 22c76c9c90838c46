// REMOVE puts a device out, and RELINK keeps its pupils from joining again.
import tasks
import server/scenarios { close, write_bytes }
import ../main { with_server }
import ./clients {
  join, keep_alive, link, messages_in, open_lesson, receive, say, send, send_as_teacher, sign_in,
  skip_news,
}
import ./rosters { five, get_ready, six, start_lesson }

with scenarios

test "a removed device is out for good, what it said stays, and its pupil can only start afresh" {
  with_server(() => {
    keys = start_lesson(six, :mixed)
    say("ann", "one")
    skip_news(["bo"])
    expect send("kim", "REMOVE 1") == ["OK", "REMOVED 1", "GAPS 3:roots"]
    goodbye = write_bytes("ann", "", 1s)
    expect goodbye.bytes() == "BYE removed\n" and goodbye.is_closed()
    expect receive("bo") == ["GONE 1"]

    expect send("old key", "RESUME {keys["ann"]}") == ["ERR denied"]
    for line in ["KEY 1", "REMOVE 1", "REMOVE 0", "REMOVE 7"] {
      expect send("kim", line) == ["ERR no_device"]
    }

    expect send("kim", "WATCH 3") == ["OK", "WATCHING 3", "PAST 1 oak ann one"]
    expect send("new device", "JOIN {link("kim", "oak")} en ann")[0].starts_with("OK 7 ")
    expect receive("kim") == ["DEVICE 7 oak ann en listener 3 online", "GAPS 3:roots"]
    expect send("tablet", "TEACH kim-0123456789abcdef") == [
      "OK",
      "LESSON mixed roots,leaves",
      "DEVICE 2 oak bo en expert:leaves 3 online",
      "DEVICE 3 oak cy en expert:roots 4 online",
      "DEVICE 4 oak di en expert:leaves 4 online",
      "DEVICE 5 oak ed en expert:roots 5 online",
      "DEVICE 6 oak flo en expert:leaves 5 online",
      "DEVICE 7 oak ann en listener 3 online",
      "GAPS 3:roots",
    ]
  })
}

test "a device can be removed in the lobby, by its own teacher, whose every connection is told" {
  with_server(() => {
    start_lesson(six, :lobby)
    sign_in("lee")
    for line in ["REMOVE 1", "MERGE 3 4", "TELL all Hello"] {
      expect send("lee", line) == ["ERR no_lesson"]
      expect send("bo", line) == ["ERR bad_line"]
    }

    _ = send("tablet", "TEACH kim-0123456789abcdef")
    expect send("kim", "REMOVE 1") == ["OK", "REMOVED 1"]
    expect receive("tablet") == ["REMOVED 1"]
    expect receive("ann") == ["BYE removed"]
  })
}

test "a student who is away holds up no mix once they're removed" {
  with_server(() => {
    keys = start_lesson(six, :study)
    get_ready(six.names()[..5])
    close("flo")
    expect send_as_teacher("MIX") == ["ERR student_away"]
    expect send("kim", "REMOVE 6") == ["OK", "REMOVED 6"]
    expect send("kim", "MIX")[0] == "OK"
    expect send("flo", "RESUME {keys["flo"]}") == ["ERR denied"]
  })
}

test "a repair follows a removal, and a room closes when its last device is removed" {
  with_server(() => {
    start_lesson(five, :mixed)
    expect send("kim", "REMOVE 3").last() == "GAPS 4:roots"
    _ = keep_alive(["ann", "bo", "di", "ed"], 20)
    expect receive("kim") == ["DEVICE 5 oak ed en expert:roots 4 online", "GAPS none"]
    expect send("kim", "REMOVE 2\nREMOVE 5\nTELL 4 Hello").last() == "ERR no_room"
  })
}

test "a device that speaks and comes back as it's removed is still out, and hears nothing later" {
  with_server(() => {
    keys = start_lesson(six, :mixed)
    connections = ["ann", "again", "kim"]
    lines = ["SAY one\nSAY two", "RESUME {keys["ann"]}\nSAY three", "REMOVE 1\nTELL 3 later"]
    heard = simulate(only: [], () => tasks.map_index(3, i => send(connections[i], lines[i])))
    expect heard[1].last() == "BYE removed" or heard[1] == ["ERR denied"]
    told = heard[0] + heard[1]
    expect not told.any(line => line.contains("later"))

    said = messages_in(receive("bo"))
    expect said.size == told.count(line => line == "OK") + 1
    expect said.last() == "SAID 0 - teacher later"
  })
}

// ## Giving a school a new code

// Returns the school's new code.
fn relink(school: Str) -> Text {
  [reply] = send_as_teacher("RELINK {school}")[..] else panic("there was more than a reply")
  reply.strip_prefix("OK ") else panic("the school wasn't relinked")
}

test "a removal frees a place in a full school, and after a RELINK it takes the new code" {
  with_server(() => {
    keys = start_lesson(six, :lobby)
    old_code = link("kim", "oak")
    for n in 7..=100 { join(old_code, "pupil{n}") }
    expect send("one too many", "JOIN {old_code} en zed") == ["ERR too_many"]

    expect send_as_teacher("REMOVE 100") == ["OK", "REMOVED 100"]
    new_code = relink("oak")
    expect send("old code", "JOIN {old_code} en zed") == ["ERR denied"]
    expect send("new code", "JOIN {new_code} en zed")[0].starts_with("OK 101 ")

    close("ann")
    expect send("ann", "RESUME {keys["ann"]}") == ["OK 1 {keys["ann"]}"]
    expect link("kim", "oak") == new_code
    expect send("kim", "RELINK elm") == ["ERR no_school"]
  })
}

test "a RELINK needs a lesson, ignores the name's case, and leaves other schools their codes" {
  with_server(() => {
    sign_in("lee")
    expect send("lee", "RELINK oak") == ["ERR no_lesson"]

    open_lesson("kim")
    (oak, elm) = (link("kim", "oak"), link("kim", "elm"))
    new_elm = relink("ELM")
    expect new_elm != elm and link("kim", "oak") == oak
    join(new_elm, "ann")
    expect receive("kim") == ["DEVICE 1 elm ann en listener - online"]
  })
}
