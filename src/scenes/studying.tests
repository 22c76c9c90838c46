// STUDY and READY, and what each client is told of them.
import server/scenarios { close }
import ../main { with_server }
import ./clients { join, link, receive, send }
import ./rosters { start_lesson, three_with_a_pair }

with scenarios

test "the teacher sees who is sent to study what" {
  with_server(() => {
    start_lesson(three_with_a_pair, :lobby)
    expect send("kim", "STUDY") == [
      "OK",
      "LESSON study roots,leaves",
      "DEVICE 1 oak ann,bo en student:roots 1 online",
      "DEVICE 2 oak cy en student:leaves 2 online",
      "DEVICE 3 oak di en student:roots 1 online",
    ]
    expect send("kim", "STUDY") == ["ERR wrong_phase"]
  })
}

test "a device is told its room, and who comes, goes and gets ready there" {
  with_server(() => {
    start_lesson(three_with_a_pair, :lobby)
    oak = link("kim", "oak")
    expect send("kim", "STUDY").has("OK")
    expect receive("ann bo") == [
      "ROOM 1 study roots",
      "HERE 1 oak ann,bo en student:roots",
      "HERE 3 oak di en student:roots",
    ]
    expect receive("cy") == ["ROOM 2 study leaves", "HERE 2 oak cy en student:leaves"]

    expect send("ann bo", "READY {each("leaves", "fruit")}") == ["ERR not_studied"]
    expect send("di", "READY Roots").has("OK")
    expect receive("ann bo") == ["HERE 3 oak di en expert:roots"]
    expect receive("kim") == ["DEVICE 3 oak di en expert:roots 1 online"]

    join(oak, "ed")
    close("di")
    expect receive("ann bo") == ["GONE 3"]
    expect receive("cy") == ["HERE 4 oak ed en student:leaves"]
  })
}
