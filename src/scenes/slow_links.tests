// Clients that read slowly, or not at all.
import server/scenarios
import ../main { with_server }
import ./clients { is_message, messages_in, rooms_in, send }
import ./long_room { LongRoom }

with scenarios

const first_is_away: List<Text> = ["DEVICE 1 oak p1 en expert:roots 3 away", "GAPS 3:roots"]

test "a slow device gets the whole conversation and its PONGs, and is never taken for away" {
  with_server(() => {
    var room = LongRoom()
    room.catch_up(4000)
    room.pass(105)
    expect room.teacher.lines.is_empty()
    expect room.devices[0].told("PAST") == room.past
    expect room.devices[0].told("PONG").size == 10
  })
}

test "a slow device that's catching up is heard at once, and holds up no mix" {
  with_server(() => {
    var room = LongRoom()
    room.catch_up(4000)
    room.pass(5)
    room.devices[0].send("SAY hello")
    room.pass(2)
    expect room.devices[1].told("SAID") == ["SAID 1 oak p1 hello"]

    room.pass(8)
    room.teacher.send("MIX")
    room.pass(1)
    expect room.teacher.lines[0] == "OK"
  })
}

test "a device that loses power while it catches up is missed 30 seconds after its last line" {
  with_server(() => {
    var room = LongRoom()
    room.catch_up(4000)
    room.pass(15)
    room.devices[0].lose_power()
    room.pass(24)
    expect room.teacher.lines.is_empty()
    room.pass(2)
    expect room.teacher.lines == first_is_away
  })
}

test "a device that sends its PINGs and takes in nothing is dropped after two minutes" {
  with_server(() => {
    var room = LongRoom()
    room.catch_up(0)
    room.pass(119)
    expect room.teacher.lines.is_empty()
    room.pass(2)
    expect room.teacher.lines == first_is_away
  })
}

test "a device that's behind gets only whole lines, and then its goodbye" {
  with_server(() => {
    var room = LongRoom()
    room.catch_up(0)
    room.pass(1)
    is_removed = each(true, false)
    if is_removed { room.teacher.send("REMOVE 1") } else { room.devices[0].send("x".repeat(2049)) }
    room.pass(1)
    expect room.teacher.lines.last() == "GAPS 3:roots"

    room.devices[0].bytes_per_second = long_room.full_speed
    room.pass(1)
    past = room.devices[0].told("PAST")
    expect 0 < past.size < 400 and past == room.past[..past.size]
    expect room.devices[0].lines.last() == if is_removed { "BYE removed" } else { "BYE too_long" }
  })
}

test "a device that lets its replies pile up isn't heard until it reads them" {
  with_server(() => {
    var room = LongRoom()
    room.catch_up(0)
    room.devices[0].send("\n".repeat(30_000) + "SAY hello")
    room.pass(5)
    expect room.devices[1].told("SAID").is_empty()

    room.devices[0].bytes_per_second = long_room.full_speed
    room.pass(5)
    expect room.devices[1].told("SAID") == ["SAID 1 oak p1 hello"]
    expect room.devices[0].told("ERR bad_line").size == 30_000
    expect room.devices[0].told("PAST") == room.past
  })
}

test "a device whose replies stay piled up is taken for silent, despite its PINGs" {
  with_server(() => {
    var room = LongRoom()
    room.catch_up(0)
    room.devices[0].send("\n".repeat(30_000))
    room.pass(29)
    expect room.teacher.lines.is_empty()
    room.pass(2)
    expect room.teacher.lines == first_is_away
  })
}

// In bytes a second, from the slowest that the relay has to keep.
type Pace = Int where 2000 <= it <= 20_000
type Pause = Int where 0 <= it <= 20
type Pauses = List<Pause> where it.size <= 3

test "at any pace, a device is heard within 2 s, and is only away 30 s after its last line" (
  pace: Pace,
  pauses: Pauses,
  is_room_busy: Bool,
) {
  set_time_limit(120s)
  with_server(() => {
    var room = LongRoom()
    room.catch_up(pace)
    for n, pause in pauses {
      if is_room_busy {
        for _ in 0..10 { room.devices[2].send("SAY {"x".repeat(2000)}") }
      }

      room.pass(pause)
      room.devices[0].send("SAY hello")
      room.pass(2)
      expect room.devices[1].told("SAID 1 ").size == n + 1
    }

    room.devices[0].send("PING")
    room.devices[0].lose_power()
    room.pass(29)
    expect room.teacher.lines.is_empty()
    room.pass(2)
    expect room.teacher.lines == first_is_away
  })
}

test "a slow teacher's watch holds up neither their commands nor the news of a gap" {
  with_server(() => {
    var room = LongRoom()
    room.teacher.bytes_per_second = 10_000
    room.teacher.send("WATCH 3")
    room.pass(1)
    room.teacher.send("REMOVE 8")
    room.devices[0].hang_up()
    room.pass(2)
    expect room.devices[7].lines.last() == "BYE removed"

    room.pass(6)
    expect room.teacher.told("OK").size == 2 and room.teacher.told("GAPS").last() == "GAPS 3:roots"
    room.pass(35)
    expect room.teacher.told("PAST") == room.past
  })
}

test "a teacher who is behind still gets each command's news before the next reply" {
  with_server(() => {
    var room = LongRoom()
    room.teacher.bytes_per_second = 0
    room.teacher.send("WATCH 3")
    room.pass(1)
    room.teacher.send("END\nOPEN seeds fruit\nPING")
    room.pass(1)
    room.teacher.bytes_per_second = long_room.full_speed
    room.pass(1)
    expect room.teacher.lines.last_items(5)
      == ["OK", "ENDED", "OK", "LESSON lobby seeds,fruit", "PONG"]
  })
}

test "a teacher's connection is dropped for taking in nothing, and never for saying nothing" {
  with_server(() => {
    var room = LongRoom(), tablet = long_room.dial_as_teacher()
    room.teacher.bytes_per_second = 0
    room.teacher.send("WATCH 3")
    room.pass(150)

    room.teacher.read_all()
    expect room.teacher.is_closed and room.teacher.told("BYE").is_empty()
    expect room.teacher.told("PAST").size < 400

    tablet.send("PING")
    tablet.read_all()
    expect tablet.lines == ["PONG"]
    expect rooms_in(send("kim", "TEACH kim-0123456789abcdef")) == ["3: 1 2 3 4 5 6 7 8"]
  })
}

// The simulated machine at a client's end takes in this many bytes that the client hasn't read.
const receive_buffer = 32 << 10

type TeacherPace = Int where 0 <= it <= 20_000

test "at any pace, a teacher is obeyed within 2 s, and news waits behind at most 48 KB" (
  pace: TeacherPace,
  pause: Pause,
) {
  set_time_limit(120s)
  with_server(() => {
    var room = LongRoom()
    room.teacher.bytes_per_second = pace
    room.teacher.send("WATCH 3")
    room.pass(pause)
    already_read = room.teacher.lines.size
    room.devices[0].hang_up()
    room.teacher.send("REMOVE 8")
    room.pass(2)
    expect room.devices[7].lines.last() == "BYE removed"

    room.teacher.bytes_per_second = long_room.full_speed
    room.pass(2)
    expect room.teacher.told("PAST") == room.past
    later = room.teacher.lines[already_read..]
    expect ["OK", "REMOVED 8", "GAPS 3:roots"].all(line => later.has(line))
    last_news = later.find_last_where(line => not is_message(line)) else panic("there was news")
    ahead = messages_in(later[..last_news]).sum(line => line.size + 1)
    expect ahead <= receive_buffer + (48 << 10)
  })
}
