// MERGE, which makes one mixed room out of two.
import tasks
import server/scenarios { close, wait }
import ../main { with_server }
import ./clients {
  keep_alive, messages_in, receive, rooms_in, say, send, send_as_teacher, skip_news,
}
import ./rosters { mix, six, start_lesson }

with scenarios

test "a merge moves who is connected, leaves the conversation behind, and frees who is away" {
  with_server(() => {
    keys = start_lesson(six, :mixed)
    say("ann", "one")
    say("di", "four")
    for name in ["bo", "cy"] { close(name) }
    expect receive("kim").last() == "GAPS 3:leaves 4:roots"
    skip_news(["ann", "di"])

    expect send("kim", "MERGE 4 3") == [
      "OK",
      "DEVICE 3 oak cy en expert:roots - away",
      "DEVICE 4 oak di en expert:leaves 3 online",
      "GAPS none",
    ]
    expect receive("di") == [
      "ROOM 3 mixed",
      "HERE 1 oak ann en expert:roots",
      "HERE 4 oak di en expert:leaves",
      "PAST 1 oak ann one",
    ]
    expect receive("ann") == ["HERE 4 oak di en expert:leaves"]
    expect send("kim", "WATCH 4") == ["OK", "WATCHING 4", "PAST 4 oak di four"]

    close("ed")
    expect receive("kim").last() == "GAPS 5:roots"
    expect send("cy", "RESUME {keys["cy"]}")[1] == "ROOM 5 mixed"
    expect receive("kim") == ["DEVICE 3 oak cy en expert:roots 5 online", "GAPS none"]
  })
}

test "a repair follows a merge, and uses the spare that it made" {
  with_server(() => {
    start_lesson(six, :mixed)
    for name in ["di", "ed"] { close(name) }
    survivors: List<Text> = ["ann", "bo", "cy", "flo"]
    _ = keep_alive(survivors, 20)
    expect receive("kim").last() == "GAPS 4:leaves 5:roots"
    expect send("kim", "MERGE 4 3").last() == "GAPS 5:roots"

    _ = keep_alive(survivors, 10)
    expect receive("kim").is_empty()
    _ = keep_alive(survivors, 10)
    expect receive("kim") == ["DEVICE 3 oak cy en expert:roots 5 online", "GAPS none"]
  })
}

test "a merge needs two open mixed rooms, and someone responsive in the second" {
  with_server(() => {
    start_lesson(six, :study)
    expect send("kim", "MERGE 1 2\nMERGE 9 9") == ["ERR wrong_phase", "ERR wrong_phase"]
    mix(six)
    expect send("kim", "MERGE 1 3\nMERGE 1 1") == ["ERR no_room", "ERR no_room"]
    expect send("kim", "MERGE 3 3") == ["ERR repeated"]

    for name in ["ed", "flo"] { _ = send(name, "PING") }
    wait(3s)
    _ = keep_alive(six.names()[..4], 10)
    expect send("kim", "MERGE 3 5\nMERGE 5 5") == ["ERR unheard", "ERR repeated"]
    expect send("kim", "MERGE 5 3")[0] == "OK"
    expect rooms_in(send("tablet", "TEACH kim-0123456789abcdef")) == ["3: 1 2 5 6", "4: 3 4"]
    expect send("kim", "MERGE 4 5\nTELL 5 Hello") == ["ERR no_room", "ERR no_room"]
  })
}

test "a room where everyone is away can be closed, but not merged into" {
  with_server(() => {
    start_lesson(six, :mixed)
    for name in ["ed", "flo"] { close(name) }
    expect send_as_teacher("MERGE 3 5") == ["ERR unheard"]
    expect send("kim", "MERGE 5 3") == [
      "OK",
      "DEVICE 5 oak ed en expert:roots - away",
      "DEVICE 6 oak flo en expert:leaves - away",
      "GAPS none",
    ]
  })
}

test "a message that crosses with a merge is in just one of the two conversations" {
  with_server(() => {
    start_lesson(six, :mixed)
    _ = simulate(
      only: [],
      () => tasks.all(() => send("di", "SAY four"), () => send("kim", "MERGE 4 3")),
    )
    expect messages_in(send("kim", "WATCH 3") + send("kim", "WATCH 4")) == ["PAST 4 oak di four"]
  })
}
