// Both directions of a client's connection, arranged so that neither waits for the other. Sending
// never blocks, so a client's lines are read at once however slowly it reads its own.
import net
import tasks
import server/listener { Connection, EndReason }
import ./protocol { max_line_size }

// In bytes that the client's machine has yet to take in. With a batch on top, it's under 48 KB.
const max_backlog = 24 << 10

// A client's machine makes room in steps of about 128 KB, over a minute apart at 2,000 bytes a
// second. So with much less than this, a slow reader would pass for one that has stopped.
const max_stall = 2m

// Nothing wakes a task when its backlog shrinks, so it has to look.
const longest_poll = 50ms

pub data Limits {
  max_silence: Duration,  // How long the client may go without sending a line.
  max_unsent: Int,        // Its lines wait while the relay holds more bytes than this for it.
}

pub type Duplex {
  limits: Limits,
  unsent: List<u8> = [],     // What the system hasn't yet accepted from us.
  unacked: Int = 0,          // How much the system still held at the last look.
  heard_at: MonotonicTime,   // When its last line was read.
  moving_at: MonotonicTime,  // When the backlog last shrank, or began.
}

// Runs a conversation, and then sends the rest of its lines, so that a goodbye can follow them.
pub fn serve(
  edit connection: Connection,
  limits: Limits,
  converse: fn(edit Connection, edit Duplex) fails EndReason,
) {
  // The listener's timeout is put off while a client is receiving, so it would miss a power cut.
  connection.idle_timeout = forever
  now = Clock.monotonic()
  var client = Duplex { limits, heard_at: now, moving_at: now }
  converse(edit connection, edit client) catch why {
    if why is not :aborted { client.finish(edit connection) }
    fail why
  }

  client.finish(edit connection)
}

fn Duplex.finish(self, edit connection: Connection) {
  connection.send(@unsent)
  connection.flush()
  connection.mark_idle()
}

fn Duplex.backlog(self) -> Int { @unsent.size + @unacked }

// Ask this before sending a batch of news, since whatever is sent later has to wait behind it.
pub fn Duplex.is_keeping_up(self) -> Bool { @backlog() < max_backlog }

// The lines go out during the calls of next_line.
pub fn Duplex.send(edit self, lines: Str) {
  if @backlog() == 0 { @moving_at = Clock.monotonic() }
  @unsent.extend(lines)
}

// Returns the client's next line. It returns none as soon as there's news for a client that's
// keeping up, and may at any other time. `has_news` is asked whenever `wakeup` is woken.
pub fn Duplex.next_line(
  edit self,
  edit connection: Connection,
  wakeup: tasks.Notify,
  has_news: concurrent nonblocking fn() -> Bool,
) -> List<u8>? {
  // The replies to a burst of lines go out together.
  if not (has_line(connection) and @is_keeping_up()) { @flush(connection.socket) }
  connection.mark_idle()
  @wait(edit connection, wakeup, has_news)
  if has_line(connection) and not @is_throttled() { return @read_line(edit connection, wakeup) }
  if @is_silent(connection.socket) { fail EndReason.idle }
  none
}

// Whether the client has left so much unread that its own lines have to wait.
fn Duplex.is_throttled(self) -> Bool { @unsent.size > @limits.max_unsent }

// Waits until there may be a line to read, news to send, or more that the system would accept.
fn Duplex.wait(
  self,
  edit connection: Connection,
  wakeup: tasks.Notify,
  has_news: concurrent nonblocking fn() -> Bool,
) {
  if @is_throttled() {
    _ = connection.wait_for(wakeup, longest_poll, () => false)
  } else if not has_line(connection) {
    // A wait that ends for news reads nothing, so input has to come first.
    socket = connection.socket
    _ = connection.wait_for_more_input_or(wakeup, @time_to_next_look(), () => {
      @is_keeping_up() and has_news() and Net.peek(socket) is :quiet
    })
  }
}

fn Duplex.read_line(edit self, edit connection: Connection, wakeup: tasks.Notify) -> List<u8>? {
  // Unlike a plain read, this lets others pass on a line's news before the next in a burst is read.
  line = connection.read_line_or(max_line_size, wakeup, () => false)
  @heard_at = Clock.monotonic()
  line
}

// If the relay itself was held up, a line may be waiting to be read. That doesn't excuse a client
// that's throttled, since it's the one that is holding its lines up.
fn Duplex.is_silent(self, socket: net.Conn) -> Bool {
  Clock.monotonic() - @heard_at >= @limits.max_silence
    and (@is_throttled() or Net.peek(socket) is :quiet)
}

// Whether a read would end without waiting, with a line or with one that's too long.
fn has_line(connection: Connection) -> Bool {
  connection.buffered().has('\n') or connection.buffered_size() > max_line_size + "\r".size
}

// Hands the system as much as it accepts without waiting.
fn Duplex.flush(edit self, socket: net.Conn) {
  before = @backlog()
  if before == 0 { return }
  if not @unsent.is_empty() {
    :sent(count) = Net.write_some(socket, @unsent) else fail EndReason.aborted
    @unsent = @unsent.split_off(count)
  }

  @unacked = Net.unacked_bytes(socket)
  now = Clock.monotonic()
  if @backlog() < before { @moving_at = now }
  if now - @moving_at >= max_stall { fail EndReason.aborted }
}

fn Duplex.time_to_next_look(self) -> Duration {
  now = Clock.monotonic()
  stall = now - @moving_at
  for_output = if not (@unsent.is_empty() and @is_keeping_up()) {
    min(stall / 2, longest_poll)  // A fast reader soon makes room.
  } else if @unacked > 0 {
    max_stall - stall
  } else {
    forever
  }

  // A wait of 0 wouldn't read anything.
  max(min(for_output, @limits.max_silence - (now - @heard_at)), 1ms)
}
