// These tests run the real main on a simulated network and clock.
import server/scenarios { checkpoint, send_sigterm, write_bytes }

with scenarios

fn with_server(scene: fn()) {
  teachers = "TEACHERS=kim:kim-0123456789abcdef,lee:lee-0123456789abcdef"
  scenarios.run(main, settings: [teachers, "--listen", "127.0.0.1:8090"], scene)
}

// Sends a line on the named connection, which stays open, and returns the lines that arrive.
fn send(connection: Str, line: Str) -> List<Text> { exchange(connection, "{line}\n") }

fn exchange(connection: Str, text: Str) -> List<Text> {
  write_bytes(connection, text, 200ms).bytes().utf8_lossy().lines().map(line => "{line}")
}

fn sign_in(teacher: Str) {
  expect send(teacher, "TEACH {teacher}-0123456789abcdef") == ["OK"]
}

test "each teacher can open one lesson, of 2 to 16 different parts" {
  with_server(() => {
    sign_in("kim")
    expect send("kim", "OPEN roots") == ["ERR bad_line"]
    expect send("kim", "OPEN roots Roots") == ["ERR repeated"]
    expect send("kim", "OPEN roots a,b") == ["ERR bad_name"]
    expect send("kim", "OPEN a b c d e f g h i j k l m n o p q") == ["ERR too_many"]
    expect send("kim", "OPEN a b c d e f g h i j k l m n o p") == ["OK"]
    expect send("kim", "OPEN roots leaves") == ["ERR lesson_open"]

    sign_in("lee")
    expect send("lee", "OPEN roots leaves") == ["OK"]
  })
}

test "a bad first line closes the connection, and the lines after it aren't run" {
  with_server(() => {
    (line, answer) = each(
      ("TEACH guess", "ERR denied\n"),
      ("OPEN roots leaves", "ERR bad_line\n"),
      ("", "ERR bad_line\n"),
    )
    reply = write_bytes("stranger", "{line}\nPING\n", 1s)
    expect reply.bytes() == answer
    expect reply.is_closed()
  })
}

test "a line that's too long closes the connection" {
  with_server(() => {
    sign_in("kim")
    expect send("kim", "x".repeat(2049)) == ["BYE too_long"]
  })
}

test "a shutdown doesn't wait for an idle client" {
  with_server(() => {
    sign_in("kim")
    since = checkpoint()
    send_sigterm()
    expect since.exit_codes() == [0]
    expect checkpoint().at - since.at < 1000
  })
}
