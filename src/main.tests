// A scene runs the real main on a simulated network and clock. These are about how the relay, a
// connection and a lesson begin and end. The rest are in scenes/, by subject.
import server/scenarios { checkpoint, run_command, send_sigterm, write_bytes }
import ./scenes/clients { join, link, open_lesson, receive, send, sign_in }
import ./scenes/rosters { four, start_lesson }

with scenarios

pub fn with_server(scene: fn()) {
  teachers = "TEACHERS=kim:kim-0123456789abcdef,lee:lee-0123456789abcdef"
  scenarios.run(main, settings: [teachers, "--listen", "127.0.0.1:8090"], scene)
}

test "each teacher can open one lesson, of 2 to 16 different parts" {
  with_server(() => {
    sign_in("kim")
    expect send("kim", "OPEN roots") == ["ERR bad_line"]
    expect send("kim", "OPEN roots Roots") == ["ERR repeated"]
    expect send("kim", "OPEN roots a,b") == ["ERR bad_name"]
    expect send("kim", "OPEN a b c d e f g h i j k l m n o p q") == ["ERR too_many"]
    expect send("kim", "OPEN a b c d e f g h i j k l m n o p")
      == ["OK", "LESSON lobby a,b,c,d,e,f,g,h,i,j,k,l,m,n,o,p"]
    expect send("kim", "OPEN roots leaves") == ["ERR lesson_open"]

    sign_in("lee")
    expect send("lee", "OPEN roots leaves") == ["OK", "LESSON lobby roots,leaves"]
  })
}

test "a bad first line closes the connection, and the lines after it aren't run" {
  with_server(() => {
    (line, answer) = each(
      ("TEACH guess", "ERR denied\n"),
      ("JOIN guess en ann", "ERR denied\n"),
      ("RESUME guess", "ERR denied\n"),
      ("OPEN roots leaves", "ERR bad_line\n"),
      ("", "ERR bad_line\n"),
    )
    reply = write_bytes("stranger", "{line}\nPING\n", 1s)
    expect reply.bytes() == answer
    expect reply.is_closed()
  })
}

test "a connection that sends no first line is closed after 30 seconds" {
  with_server(() => {
    expect write_bytes("stranger", "", 29s).bytes().is_empty()
    goodbye = write_bytes("stranger", "", 2s)
    expect goodbye.bytes() == "BYE silent\n" and goodbye.is_closed()
  })
}

test "a line that's too long closes the connection" {
  with_server(() => {
    sign_in("kim")
    expect send("kim", "x".repeat(2049)) == ["BYE too_long"]
  })
}

test "a shutdown doesn't wait for an idle client" {
  with_server(() => {
    sign_in("kim")
    since = checkpoint()
    send_sigterm()
    expect since.exit_codes() == [0]
    expect checkpoint().at - since.at < 1000
  })
}

test "a shutdown says goodbye to the teacher and to every device" {
  with_server(() => {
    start_lesson(four, :study)
    since = checkpoint()
    send_sigterm()
    expect since.exit_codes() == [0]
    for name in four.names() + ["kim"] { expect receive(name) == ["BYE shutdown"] }
  })
}

test "the relay exits with 2 if a setting is missing" {
  scenarios.run(main, autostart: false, () => {
    expect run_command("--listen 127.0.0.1:8090").exit_code == 2
    expect run_command("TEACHERS=kim:kim-0123456789abcdef").exit_code == 2
  })
}

test "the relay exits with 1 if its port is in use" {
  with_server(() => { expect run_command("--listen 127.0.0.1:8090").exit_code == 1 })
}

test "ending a lesson dismisses its devices, and their codes and keys don't open the next" {
  with_server(() => {
    open_lesson("kim")
    oak = link("kim", "oak")
    key = join(oak, "ann")
    _ = receive("kim")

    expect send("kim", "END\nEND") == ["OK", "ENDED", "ERR no_lesson"]
    expect send("kim", "OPEN seeds fruit") == ["OK", "LESSON lobby seeds,fruit"]
    expect link("kim", "oak") != oak
    expect receive("ann") == ["BYE ended"]
    expect send("old key", "RESUME {key}") == ["ERR denied"]
    expect send("old code", "JOIN {oak} en bo") == ["ERR denied"]
  })
}
