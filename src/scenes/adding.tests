// ADD, which seats a late pupil at a device.
import tasks
import server/scenarios { close }
import ../main { with_server }
import ./clients { join, link, messages_in, receive, say, send, skip_news }
import ./rosters { Phase, four, start_lesson }

with scenarios

test "a pupil who is added in the lobby is in the teacher's register, and later in the room" {
  with_server(() => {
    start_lesson(four, :lobby)
    expect send("ann", "ADD gus") == ["OK"]
    expect receive("kim") == ["DEVICE 1 oak ann,gus en listener - online"]
    expect send("kim", "STUDY").has("OK")
    expect receive("cy").has("HERE 1 oak ann,gus en student:roots")
  })
}

test "an added pupil is news to their own room alone, and the device keeps its key and its place" {
  with_server(() => {
    keys = start_lesson(four, :study)
    here = "HERE 1 oak ann,gus en student:roots"
    expect send("ann", "ADD gus") == ["OK", here]
    expect receive("cy") == [here]
    expect receive("bo").is_empty() and receive("di").is_empty()
    expect receive("kim") == ["DEVICE 1 oak ann,gus en student:roots 1 online"]

    close("ann")
    expect send("ann", "RESUME {keys["ann"]}")
      == ["OK 1 {keys["ann"]}", "ROOM 1 study roots", here, "HERE 3 oak cy en student:roots"]
  })
}

test "a message keeps the names that it was said under, for a device and for the teacher" {
  with_server(() => {
    keys = start_lesson(four, :study)
    close("cy")
    say("ann", "one")
    expect send("ann", "ADD gus").has("OK")
    expect send("ann", "SAY two") == ["OK", "SAID 1 oak ann,gus two"]

    past: List<Text> = ["PAST 1 oak ann one", "PAST 1 oak ann,gus two"]
    expect messages_in(send("cy", "RESUME {keys["cy"]}")) == past
    expect messages_in(send("kim", "WATCH 1")) == past
  })
}

test "an ADD takes one valid name from a device, which no device has, even one that's away" {
  with_server(() => {
    start_lesson(four, :lobby)
    close("bo")
    skip_news(["kim"])
    expect send("ann", "ADD\nADD gus hal") == ["ERR bad_line", "ERR bad_line"]
    expect send("ann", "ADD g:s") == ["ERR bad_name"]
    expect send("ann", "ADD ANN\nADD bo") == ["ERR name_taken", "ERR name_taken"]
    expect receive("kim").is_empty()
    expect send("kim", "ADD gus") == ["ERR bad_line"]
  })
}

test "a device can be filled to 8 pupils, and a name that it's refused stays free" {
  with_server(() => {
    start_lesson(four, :lobby)
    for n in 2..=8 { expect send("ann", "ADD p{n}") == ["OK"] }
    expect send("ann", "ADD p9\nADD bo\nADD g:s")
      == ["ERR too_many", "ERR too_many", "ERR bad_name"]
    expect send("bo", "ADD p9") == ["OK"]
  })
}

test "an added name is taken in its own school, until its device is removed" {
  with_server(() => {
    start_lesson(four, :lobby)
    (oak, elm) = (link("kim", "oak"), link("kim", "elm"))
    expect send("ann", "ADD gus") == ["OK"]
    expect send("bo", "ADD Gus") == ["ERR name_taken"]
    expect send("twin", "JOIN {oak} en gus") == ["ERR name_taken"]
    expect send("gus", "JOIN {elm} en gus")[0].starts_with("OK 5 ")
    expect send("gus", "ADD ann") == ["OK"]

    expect send("kim", "REMOVE 1").has("OK")
    expect send("bo", "ADD gus") == ["OK"]
  })
}

test "a listener can add a pupil after the mix" {
  with_server(() => {
    start_lesson(four, :mixed)
    join(link("kim", "oak"), "ed")
    skip_news(four.names() + ["kim"])
    here = "HERE 5 oak ed,gus en listener"
    expect send("ed", "ADD gus") == ["OK", here]
    expect receive("ann") == [here] and receive("bo") == [here]
    expect receive("kim") == ["DEVICE 5 oak ed,gus en listener 3 online", "GAPS none"]
  })
}

test "nobody becomes an expert by sitting down at an expert's device" {
  with_server(() => {
    start_lesson(four, each(Phase.study, Phase.mixed))
    expect send("ann", "READY roots").has("OK")
    skip_news(four.names() + ["kim"])
    expect send("ann", "ADD gus\nADD bo") == ["ERR not_studied", "ERR name_taken"]
    expect (four.names() + ["kim"]).all(name => receive(name).is_empty())
    expect send("gus", "JOIN {link("kim", "oak")} en gus")[0].starts_with("OK 5 ")
  })
}

test "a pupil who is added during study gets ready with the device" {
  with_server(() => {
    start_lesson(four, :study)
    expect send("ann", "ADD gus").has("OK")
    expect send("ann", "READY roots") == ["OK", "HERE 1 oak ann,gus en expert:roots"]
  })
}

test "adding a pupil neither renews a device's allowance nor spends any of it" {
  with_server(() => {
    start_lesson(four, :study)
    text = "x".repeat(1984)  // This costs 2 KB.
    for _ in 0..63 { say("ann", text) }
    expect send("ann", "ADD gus").has("OK")
    say("ann", text)
    expect send("ann", "SAY x") == ["ERR too_many"]
  })
}

test "a pupil who sits down at two devices and joins on a third, all at once, gets only one" {
  with_server(() => {
    start_lesson(four, :study)
    connections = ["ann", "bo", "gus"]
    lines = ["ADD gus", "ADD GUS", "JOIN {link("kim", "oak")} en Gus"]
    heard = simulate(only: [], () => tasks.map_index(3, i => send(connections[i], lines[i])))
    expect heard.count(told => told[0].starts_with("OK")) == 1
    expect heard.count(told => told.has("ERR name_taken")) == 2
    expect receive("kim").size == 1
  })
}
