// One caller's side of a conversation: the lines that it sends, what it's sent back, and whether
// any of that was lost when it left.
import net
import tasks
import server/listener { Connection, EndReason }
import ./held_lines { HeldInput, HeldLines }
import ./protocol { Rejection }
import ./visit { Visit }

const max_line_size = 256
const piece_size = 4 << 10  // Input is read ahead, and held, about this much at a time.
const batch_size = 4 << 10  // Replies are sent once this much has gathered.

// A watcher that isn't reading keeps its place, so long as it has sent less than this. It can't be
// more than `piece_size`, since a whole piece is held.
const stalled_watcher_input_limit = 4 << 10

pub const idle_timeout = 60s  // How long a caller may be silent, unless it's watching.
const stall_timeout = 60s     // How long replies may wait, with none read and no more lines taken.
const close_timeout = 60s     // How long a caller has to close, once it has been sent an error.

pub type Caller {
  visit: Visit,
  held: HeldLines = HeldLines(),  // These come before what's in the connection's own buffer.
  unsent: Text = "",
  has_finished_sending: Bool = false,
  is_watching: Bool = false,
  has_had_error: Bool = false,
}

pub fn Caller.new() -> Caller { Caller { visit: Visit() } }

// ## Reading

// Returns the next line that isn't blank.
pub fn Caller.read_command(edit self, edit connection: Connection) -> List<u8> {
  loop {
    @prepare_to_read(edit connection)
    line = @take_held_line() else connection.read_line(max_line_size)
    if not line.trim().is_empty() { return line }
  }
}

// A watcher may be silent for as long as it likes.
pub fn Caller.begin_watch(edit self, edit connection: Connection) {
  @is_watching = true
  connection.idle_timeout = forever
}

// Returns the command that ends a watch, or none if a blank line or some news came first.
pub fn Caller.read_command_or(
  edit self,
  edit connection: Connection,
  news: tasks.Notify,
  has_news: concurrent nonblocking fn() -> Bool,
) -> List<u8>? {
  @prepare_to_read(edit connection)
  line = try (@take_held_line() else connection.read_line_or(max_line_size, news, has_news))
  if line.trim().is_empty() { return none }
  @is_watching = false
  connection.idle_timeout = idle_timeout
  line
}

// Replies are gathered while more lines are at hand, but none is kept back during a wait.
fn Caller.prepare_to_read(edit self, edit connection: Connection) {
  has_line = not @held.is_empty() or connection.buffered().has('\n')
  if not has_line or @unsent.size >= batch_size { @flush(edit connection) }

  // A shutdown doesn't wait for a connection that is between requests.
  if @held.is_empty() and @unsent.is_empty() { connection.mark_idle() }
}

fn Caller.take_held_line(edit self) -> List<u8>? {
  line = try @held.take_line()
  if line.size > max_line_size { fail EndReason.too_long }
  if not tasks.yield_now() { fail EndReason.aborted }
  line
}

// A last line with no newline may have been cut short, so it isn't carried out. The read
// fails again if nothing is left, or if the listener has shut the caller out for speaking HTTP.
pub fn Caller.refuse_unfinished_line(edit self, edit connection: Connection) {
  rest = connection.read_some(max_line_size + 1)
  if not rest.trim().is_empty() { @refuse(:unfinished_line) }
}

// ## Writing

// Adds a line to those that the next flush will send.
pub fn Caller.tell(edit self, line: Str) {
  @unsent.add(line)
  @unsent.push('\n')
}

// Tells it the reply to a command that has been carried out.
pub fn Caller.reply(edit self, text: Str) {
  @visit.count_command()
  @tell(text)
}

pub fn Caller.refuse(edit self, rejection: Rejection) {
  @has_had_error = true
  @tell(rejection.reply())
}

// Goes on reading while it waits, since the caller may not read until it has sent everything.
// `Connection.send_while_reading` does too, but its limit is for one caller, and not for them all.
pub fn Caller.flush(edit self, edit connection: Connection) {
  output = replace(edit @unsent, "")
  var sent = 0, last_progress = Clock.monotonic()
  while sent < output.size {
    :sent(count) =
      Net.write_some(connection.socket, output.bytes[sent..]) else fail EndReason.aborted
    sent += count
    if count > 0 or @read_ahead(edit connection) {
      last_progress = Clock.monotonic()
    } else if Clock.monotonic() - last_progress < stall_timeout or @is_only_watching(connection) {
      @wait_for_socket(connection)
    } else {
      fail EndReason.aborted
    }
  }
}

// TCP can hide a slow reader's progress for minutes, and a watcher mustn't be cut off for that.
fn Caller.is_only_watching(self, connection: Connection) -> Bool {
  @is_watching and @held.is_empty() and connection.buffered_size() < stalled_watcher_input_limit
}

// Returns whether there was any input, and room for it.
fn Caller.read_ahead(edit self, edit connection: Connection) -> Bool {
  if connection.buffered_size() >= piece_size and HeldInput.has_room() {
    // An unfinished line stays in the buffer, unless it's too long already, even for a CR.
    input = connection.buffered()
    unfinished = input.cut_last('\n').1 else input
    size = if unfinished.size > max_line_size + 1 {
      input.size
    } else {
      input.size - unfinished.size
    }

    @held.add(input[..size])
    connection.skip(size)
  }

  if not @can_read(connection) or Net.peek(connection.socket) is :quiet { return false }

  // This reads a piece at a time, where `fill_buffer` would grow each caller's buffer to 64 KB.
  _ = connection.peek(connection.buffered_size() + 1) catch :closed { @has_finished_sending = true }
  true
}

fn Caller.can_read(self, connection: Connection) -> Bool {
  not @has_finished_sending and connection.buffered_size() < piece_size
}

// It waits for a second at most, in case other callers have made room by then.
fn Caller.wait_for_socket(self, connection: Connection) {
  to_read: List<net.ConnId> = if @can_read(connection) { [connection.socket] } else { [] }
  _ = tasks.limit_waits(1s, () => Net.wait_for_any(to_read, [connection.socket]))
  if tasks.is_canceled() { fail EndReason.aborted }
}

// ## Leaving

// Logs a warning, unless each line that was sent has been carried out or has had its error taken.
pub fn Caller.leave(take self, edit connection: Connection, reason: EndReason) {
  has_lost_lines = match reason {
    :closed => false

    // A reset drops what the caller had yet to send. But it's also how a watcher usually leaves.
    :aborted if not @is_watching => true
    else => not @held.is_empty() or has_unread_input(connection)
  }

  @held = HeldLines()
  if reason is :closed and @has_had_error { wait_for_close(edit connection) }
  has_lost_error = @has_had_error and (reason is :aborted or has_left_output(connection))
  if not has_lost_lines and not has_lost_error { (take @visit).end_quietly() }
}

// A caller that closes with replies unread resets the connection, and this waits to see if it will.
fn wait_for_close(edit connection: Connection) {
  socket = connection.socket
  Net.shutdown(socket)
  tasks.limit_waits(close_timeout, () => {
    loop {
      connection.mark_idle()
      _ = connection.read_some(piece_size) catch _ { break }
    }

    while Net.unacked_bytes(socket) > 0 and Net.peek(socket) is not :broken {
      if tasks.sleep(10ms) is not :woke { break }
    }
  })
}

// A shutdown doesn't wait for the last of the output to be acknowledged.
fn has_left_output(connection: Connection) -> Bool {
  Net.peek(connection.socket) is :broken
    or (Net.unacked_bytes(connection.socket) > 0 and not listener.is_draining())
}

fn has_unread_input(connection: Connection) -> Bool {
  var unread = copy connection.buffered()
  _ = Net.read_some(connection.socket, edit unread, piece_size)
  not unread.trim().is_empty()
}
