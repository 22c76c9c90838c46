// What is said in a room, by a device or by the teacher, and who hears it.
import tasks
import server/scenarios { close, wait, write_bytes, write_bytes_until }
import ../main { with_server }
import ./clients {
  is_message, join, key_of, link, messages_in, open_lesson, receive, say, send, send_as_teacher,
  sign_in, skip_news,
}
import ./rosters { four, mix, six, start_lesson, study, three_with_a_pair }

with scenarios

// ## Saying

test "a message reaches its own room and no other" {
  with_server(() => {
    start_lesson(three_with_a_pair, :study)
    _ = receive("kim")
    expect send("ann bo", "SAY Roots  take up dŵr.").last()
      == "SAID 1 oak ann,bo Roots  take up dŵr."
    expect messages_in(receive("di")) == ["SAID 1 oak ann,bo Roots  take up dŵr."]
    expect messages_in(receive("cy")).is_empty()
    expect receive("kim").is_empty()
  })
}

test "what another room says, or whether it speaks at all, changes nothing that an outsider is sent" {
  with_server(() => {
    start_lesson(three_with_a_pair, :study)
    oak = link("kim", "oak")
    key = key_of(2)
    _ = receive("cy")

    // The last of these uses up the speaker's allowance.
    (secret, times) = each(("", 0), ("SAY secret", 1), ("SAY {"x".repeat(1984)}", 65))
    for _ in 0..times { _ = send("ann bo", secret) + receive("di") }

    expect send("cy", "PING\nREADY roots\nKEY 1\nSAY\nSAY hi")
      == ["PONG", "ERR not_studied", "ERR bad_line", "ERR bad_text", "OK", "SAID 2 oak cy hi"]
    expect send("again", "RESUME {key}") == [
      "OK 2 {key}",
      "ROOM 2 study leaves",
      "HERE 2 oak cy en student:leaves",
      "PAST 2 oak cy hi",
    ]
    expect send("twin", "JOIN {oak} en ann") == ["ERR name_taken"]
    expect send("stranger", "RESUME {key[1..]}") == ["ERR denied"]
    expect send("kim", "PING\nMIX") == ["PONG", "ERR not_ready"]
    sign_in("lee")
    expect send("lee", "KEY 1\nSTUDY") == ["ERR no_lesson", "ERR no_lesson"]
  })
}

test "a device that comes back gets the whole conversation, including what it missed" {
  with_server(() => {
    start_lesson(three_with_a_pair, :study)
    key = key_of(3)
    _ = send("di", "SAY one")
    close("di")
    _ = send("ann bo", "SAY two")
    expect messages_in(send("di", "RESUME {key}")) == ["PAST 3 oak di one", "PAST 1 oak ann,bo two"]
  })
}

test "a latecomer who enters while others speak gets each message once, in the room's order" {
  with_server(() => {
    start_lesson(three_with_a_pair, :study)
    oak = link("kim", "oak")
    join(oak, "ed")  // With two on leaves, the next latecomer goes to roots.
    connections = ["ann bo", "di", "flo"]
    lines = ["SAY a\nSAY b", "SAY c\nSAY d", "JOIN {oak} en flo"]
    heard = simulate(only: [], () => tasks.map_index(3, i => {
      messages_in(send(connections[i], lines[i]) + receive(connections[i]))
        .map(line => "{line[5..]}")
    }))

    expect heard[0].size == 4 and heard[1] == heard[0] and heard[2] == heard[0]
  })
}

test "a device that uses up its allowance silences only itself, and one that isn't reading misses nothing" {
  with_server(() => {
    start_lesson(three_with_a_pair, :study)
    line = "SAY {"x".repeat(1984)}"  // This costs 2 KB.
    for _ in 0..64 { expect send("ann bo", line).has("OK") }
    expect send("ann bo", "SAY x") == ["ERR too_many"]

    expect messages_in(receive("di")).size == 64
    expect send("di", "SAY x") == ["OK", "SAID 3 oak di x"]
  })
}

// ## What a message may hold

test "a message is refused in the lobby, when blank, or if it could pass for another line" {
  with_server(() => {
    open_lesson("kim")
    join(link("kim", "oak"), "ann")
    expect send("ann", "SAY hello") == ["ERR wrong_phase"]
    expect send("ann", each("SAY", "SAY  ", "SAY a\rSAID 2 oak bo b", "SAY \u{1b}[2J"))
      == ["ERR bad_text"]
  })
}

test "a message may have a tab or a direction mark, and is passed on unchanged" {
  with_server(() => {
    start_lesson(four, :study)
    for text in ["a\tb", "שלום!\u{200f}", "\u{200e}a\u{61c}b"] {
      say("ann", text)
      expect send("kim", "TELL 1 {text}") == ["OK"]
      expect receive("cy") == ["SAID 1 oak ann {text}", "SAID 0 - teacher {text}"]
    }

    skip_news(["ann"])
    for text in ["a\rb", "a\u{1b}b", "a\u{202e}b", "a\u{2067}b", "\t"] {
      expect send("ann", "SAY {text}") == ["ERR bad_text"]
      expect send("kim", "TELL 1 {text}") == ["ERR bad_text"]
    }

    expect send("ann", "ADD gus\u{200f}") == ["ERR bad_name"]
  })
}

test "a line may end in CR LF, and a message loses the blanks at its ends" {
  with_server(() => {
    start_lesson(four, :study)
    expect send("ann", "PING\r") == ["PONG"]
    say("ann", " \t a  b\t \t\r")
    expect write_bytes("cy", "", 1s).bytes() == "SAID 1 oak ann a  b\n"

    for text in ["\u{200f}", "x".repeat(2044)] {
      say("ann", "{text}\r")
      expect write_bytes("cy", "", 1s).bytes() == "SAID 1 oak ann {text}\n"
    }

    expect send("ann", "SAY {"x".repeat(2045)}\r") == ["BYE too_long"]
    expect receive("cy") == ["GONE 1"]
  })
}

// ## Watching a room

test "a teacher hears the room that they watch, and can read a study room after the mix" {
  with_server(() => {
    start_lesson(six, :study)
    say("ann", "one")
    say("bo", "two")
    skip_news(six.names())
    expect send("kim", "WATCH 1") == ["OK", "WATCHING 1", "PAST 1 oak ann one"]
    expect six.names().all(name => receive(name).is_empty())
    expect send("kim", "WATCH {each("9", "0", "3", "99999999999999999999")}") == ["ERR no_room"]

    say("di", "four")
    say("cy", "three")
    expect receive("kim") == ["SAID 3 oak cy three"]

    mix(six)
    expect send("kim", "WATCH 2") == ["OK", "WATCHING 2", "PAST 2 oak bo two", "PAST 4 oak di four"]
    open_lesson("lee")
    expect send("lee", "WATCH 1") == ["ERR no_room"]
  })
}

test "each of a teacher's connections watches one room, until it asks for another or for none" {
  with_server(() => {
    start_lesson(six, :study)
    _ = send("tablet", "TEACH kim-0123456789abcdef")
    expect send("tablet", "WATCH 1") == ["OK", "WATCHING 1"]
    expect send("kim", "WATCH 1\nWATCH 2") == ["OK", "WATCHING 1", "OK", "WATCHING 2"]
    say("ann", "one")
    say("bo", "two")
    expect receive("tablet") == ["SAID 1 oak ann one"]
    expect receive("kim") == ["SAID 2 oak bo two"]

    expect send("tablet", "WATCH 1") == ["OK", "WATCHING 1", "PAST 1 oak ann one"]
    expect send("kim", "WATCH none") == ["OK"]
    say("bo", "again")
    expect receive("kim").is_empty()
  })
}

test "a watch doesn't reach another teacher's room of that number, or outlast its lesson" {
  with_server(() => {
    start_lesson(six, :study)
    say("ann", "one")
    open_lesson("lee")
    join(link("lee", "oak"), "gus")
    _ = send("lee", "STUDY")
    expect send("lee", "WATCH 1") == ["OK", "WATCHING 1"]
    say("ann", "two")
    expect send("lee", "END\nWATCH 1\nWATCH none")
      == ["OK", "ENDED", "ERR no_lesson", "ERR no_lesson"]

    _ = send("lee", "OPEN seeds fruit")
    join(link("lee", "oak"), "hal")
    _ = send("lee", "STUDY")
    say("hal", "three")
    expect receive("lee").is_empty()
  })
}

test "a connection that's watching is told when another ends the lesson" {
  with_server(() => {
    start_lesson(six, :study)
    _ = send("tablet", "TEACH kim-0123456789abcdef\nWATCH 1")
    _ = send("kim", "END")
    expect receive("tablet") == ["ENDED"]
  })
}

test "a long conversation holds up neither a teacher's replies nor their other news" {
  with_server(() => {
    start_lesson(six, :mixed)
    texts = List.filled_by(120, n => "{n}".pad_end(1984, 'x'))
    for n, text in texts { say(six.names()[n % 2], text) }

    // The teacher doesn't read yet, and their connection can't hold it all.
    (early, late) = each(("", "PING\n"), ("PI", "NG\n"), ("PING\n", ""))
    start = write_bytes_until("kim", "WATCH 3\n{early}", 0s, _ => true)
    close("flo")
    wait(1s)
    rest = write_bytes("kim", late, 1s)
    lines = concat([start.bytes(), rest.bytes()]).utf8_lossy().lines().map(line => "{line}")
    expect messages_in(lines).map(line => "{line.last_bytes(1984)}") == texts
    expect lines[..80].filter(line => not is_message(line)).sorted()
      == ["DEVICE 6 oak flo en expert:leaves 5 away", "GAPS 5:leaves", "OK", "PONG", "WATCHING 3"]
  })
}

// ## Telling a room

test "a teacher speaks to one open room or to all, and whoever is away gets it when they're back" {
  with_server(() => {
    keys = start_lesson(six, :lobby)
    expect send("kim", "TELL {each("all", "1")} Hello") == ["ERR wrong_phase"]

    study(six)
    for name in ["bo", "di", "flo"] { close(name) }
    expect send_as_teacher("TELL all Five minutes") == ["OK"]
    for name in ["ann", "cy", "ed"] { expect receive(name) == ["SAID 0 - teacher Five minutes"] }
    expect messages_in(send("bo", "RESUME {keys["bo"]}")) == ["PAST 0 - teacher Five minutes"]

    expect send_as_teacher("TELL 1 Well done") == ["OK"]
    for name in ["ann", "cy", "ed"] { expect receive(name) == ["SAID 0 - teacher Well done"] }
    expect receive("bo").is_empty()
    expect send("kim", "TELL 1\nTELL all a\rb") == ["ERR bad_text", "ERR bad_text"]

    for name in ["di", "flo"] { _ = send(name, "RESUME {keys[name]}") }
    mix(six)
    expect send("kim", "TELL 1 Hello") == ["ERR no_room"]
  })
}

test "a teacher has one allowance on all their connections, and TELL all counts once" {
  with_server(() => {
    start_lesson(six, :mixed)
    line = "TELL all {"x".repeat(1984)}"  // This costs 2 KB.
    for _ in 0..64 { expect send("kim", line) == ["OK"] }
    expect send("tablet", "TEACH kim-0123456789abcdef\nTELL 3 x").last() == "ERR too_many"

    expect messages_in(receive("ann")).size == 64
    expect send("ann", "SAY x") == ["OK", "SAID 1 oak ann x"]
  })
}

test "a teacher who watches and speaks while others speak hears just what the room does" {
  with_server(() => {
    start_lesson(six, :study)
    connections = ["ann", "cy", "kim"]
    lines = ["SAY a\nSAY b", "SAY c\nSAY d", "TELL 1 e\nWATCH 1\nTELL 2 elsewhere\nTELL all f"]
    heard = simulate(only: [], () => tasks.map_index(3, i => {
      messages_in(send(connections[i], lines[i]) + receive(connections[i]))
        .map(line => "{line[5..]}")
    }))

    expect heard[0].size == 6 and heard[1] == heard[0] and heard[2] == heard[0]
  })
}
