// Reads a caller's lines. While the server is waiting for the caller to read, it reads ahead, since
// the caller may not read until it has sent everything.
import tasks
import server/listener { Connection, EndReason }
import ./held_lines { HeldInput, HeldLines }

const max_line_size = 256
const piece_size = 4 << 10  // Input is read ahead, and held, about this much at a time.

pub type Inbox {
  held: HeldLines = HeldLines(),  // These come before what's in the connection's own buffer.
  has_finished_sending: Bool = false,
}

pub fn Inbox.new() -> Inbox { Inbox {} }

pub fn Inbox.holds_lines(self) -> Bool { not @held.is_empty() }

// ## Reading

// Whether the next line can be read with no wait.
pub fn Inbox.has_line(self, connection: Connection) -> Bool {
  @holds_lines() or connection.buffered().has('\n')
}

pub fn Inbox.read_line(edit self, edit connection: Connection) -> List<u8> {
  @take_held_line() else connection.read_line(max_line_size)
}

// Returns none if there's news first.
pub fn Inbox.read_line_or(
  edit self,
  edit connection: Connection,
  news: tasks.Notify,
  has_news: concurrent nonblocking fn() -> Bool,
) -> List<u8>? {
  @take_held_line() else connection.read_line_or(max_line_size, news, has_news)
}

fn Inbox.take_held_line(edit self) -> List<u8>? {
  line = try @held.take_line()
  if line.size > max_line_size { fail EndReason.too_long }
  if not tasks.yield_now() { fail EndReason.aborted }
  line
}

// ## Reading ahead

// Returns whether there was any input, and room for it.
pub fn Inbox.read_ahead(edit self, edit connection: Connection) -> Bool {
  if connection.buffered_size() >= piece_size and HeldInput.has_room() {
    @hold_piece(edit connection)
  }

  if not @can_read_ahead(connection) or Net.peek(connection.socket) is :quiet { return false }

  // This reads a piece at a time, where `fill_buffer` would grow each caller's buffer to 64 KB.
  _ = connection.peek(connection.buffered_size() + 1) catch :closed { @has_finished_sending = true }
  true
}

pub fn Inbox.can_read_ahead(self, connection: Connection) -> Bool {
  not @has_finished_sending and connection.buffered_size() < piece_size
}

// An unfinished line stays in the buffer, unless it's too long already, even for a CR.
fn Inbox.hold_piece(edit self, edit connection: Connection) {
  input = connection.buffered()
  unfinished = input.cut_last('\n').1 else input
  size = if unfinished.size > max_line_size + 1 { input.size } else { input.size - unfinished.size }
  @held.add(input[..size])
  connection.skip(size)
}

// ## What's left at the end

// Once the caller has closed, this returns whether its last line had no newline. It fails again if
// nothing is left, or if the listener has shut the caller out for speaking HTTP.
pub fn has_unfinished_line(edit connection: Connection) -> Bool {
  not connection.read_some(max_line_size + 1).trim().is_empty()
}

pub fn Inbox.has_unread_input(self, connection: Connection) -> Bool {
  if @holds_lines() { return true }
  var unread = copy connection.buffered()
  _ = Net.read_some(connection.socket, edit unread, piece_size)
  not unread.trim().is_empty()
}
