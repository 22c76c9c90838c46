// A room with 400 KB of conversation, and clients that read it at a pace of their own.
import net
import tasks

pub const full_speed = 1 << 20

pub type Client {
  socket: net.Conn,
  pub bytes_per_second: Int = full_speed,
  pub sends_pings: Bool = true,
  pub readonly ping_count: Int = 0,
  pub readonly lines: List<Text> = [],  // All that it has read, since they were last cleared.
  pub readonly is_closed: Bool = false,
  unfinished_line: List<u8> = [],
  age: Duration = 0s,
}

fn dial(first_line: Str) -> Client {
  client = Client { socket: net.connect("127.0.0.1", 8090) catch _ { panic("nobody listens") } }
  client.send(first_line)
  client
}

pub fn dial_as_teacher() -> Client {
  var teacher = dial("TEACH kim-0123456789abcdef")
  teacher.sends_pings = false
  teacher.reply()
  teacher
}

pub fn Client.send(self, line: Str) { _ = Net.write(@socket, "{line}\n") }

pub fn Client.hang_up(edit self) { Net.close(@socket) }

pub fn Client.lose_power(edit self) {
  @bytes_per_second = 0
  @sends_pings = false
}

fn Client.read(edit self, max_bytes: Int) {
  if Net.read_some(@socket, edit @unfinished_line, max_bytes) is not :ok(_) { @is_closed = true }
  end = @unfinished_line.find_last('\n') else return
  for line in @unfinished_line[..end].split('\n') { @lines.push(line.utf8_lossy()) }
  @unfinished_line.remove_range(0, end + 1)
}

// Reads for a second, at full speed.
pub fn Client.read_all(edit self) {
  for _ in 0..100 {
    _ = tasks.sleep(10ms)
    @read(full_speed)
  }
}

// Returns the last word of the reply, and forgets what has been read.
fn Client.ask(edit self, line: Str) -> ignorable Text {
  @send(line)
  @reply()
}

fn Client.reply(edit self) -> ignorable Text {
  while not @lines.any(line => line.starts_with("OK") or line.starts_with("ERR")) {
    _ = tasks.sleep(10ms)
    @read(full_speed)
  }

  reply = @told("OK").first() else panic("it was refused")
  word: Text = reply.cut_last(' ').1 else ""
  @lines.clear()
  word
}

fn Client.skip_news(edit self) {
  @read(full_speed)
  @lines.clear()
}

// The lines that it has read which start like this.
pub fn Client.told(self, start: Str) -> List<Text> { @lines.filter(it => it.starts_with(start)) }

pub data LongRoom {
  teacher: Client,
  devices: List<Client> = [],
  keys: List<Text> = [],
  past: List<Text> = [],  // The conversation, as whoever enters should get it.
}

// Eight devices are in room 3, where 1 teaches roots and 2 teaches leaves. Each has said 50
// messages of 1,000 bytes, and all the news has been read.
pub fn LongRoom.new() -> LongRoom {
  var room = LongRoom { teacher: dial_as_teacher() }
  room.teacher.ask("OPEN roots leaves")
  code = room.teacher.ask("LINK oak")
  for n in 1..=8 {
    room.devices.push(dial("JOIN {code} en p{n}"))
    room.keys.push(room.devices[n - 1].reply())
  }

  room.teacher.ask("STUDY")
  room.devices[0].ask("READY roots")
  room.devices[1].ask("READY leaves")
  room.teacher.ask("MIX anyway")
  for n in 0..400 {
    text = "{n}".pad_end(1000, 'x')
    room.devices[n % 8].ask("SAY {text}")
    room.past.push("PAST {n % 8 + 1} oak p{n % 8 + 1} {text}")
  }

  for edit it in room.devices { it.skip_news() }
  room
}

// Device 1 hangs up, and comes straight back. The teacher forgets having seen that.
pub fn LongRoom.catch_up(edit self, bytes_per_second: Int) {
  @devices[0].hang_up()
  _ = tasks.sleep(10ms)
  @devices[0] = dial("RESUME {@keys[0]}")
  @devices[0].bytes_per_second = bytes_per_second
  _ = tasks.sleep(10ms)
  @teacher.skip_news()
}

// Time passes, in which each client reads at its own pace, and sends a PING every 10 s.
pub fn LongRoom.pass(edit self, seconds: Int) {
  for _ in 0..seconds * 10 {
    _ = tasks.sleep(100ms)
    @teacher.tick()
    for edit it in @devices { it.tick() }
  }
}

fn Client.tick(edit self) {
  @read(@bytes_per_second / 10)
  @age += 100ms
  if @sends_pings and @age >= 10s * (@ping_count + 1) {
    @send("PING")
    @ping_count += 1
  }
}
