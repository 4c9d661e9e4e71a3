// One caller's side of a conversation: the lines that it sends, what it's sent back, and whether
// any of that was lost when it left.
import tasks
import server/listener { Connection, EndReason }
import ./visit { Visit }

const max_line_size = 256
const piece_size = 4 << 10
const patience = 60s  // How long a caller has to take what it's sent.

pub type Caller { visit: Visit, is_watching: Bool = false, has_had_error: Bool = false }

pub fn Caller.new() -> Caller { Caller { visit: Visit() } }

// ## Reading

// Returns the next line that isn't blank.
pub fn Caller.read_command(edit self, edit connection: Connection) -> List<u8> {
  loop {
    connection.mark_idle()  // A shutdown doesn't wait for a connection that is between requests.
    line = connection.read_line(max_line_size)
    if not line.trim().is_empty() { return line }
  }
}

// A watcher may be silent for as long as it likes.
pub fn Caller.begin_watch(edit self, edit connection: Connection) {
  @is_watching = true
  connection.idle_timeout = forever
}

// Returns the command that ends a watch, or none if a blank line or some news came first.
pub fn Caller.read_command_or(
  edit self,
  edit connection: Connection,
  news: tasks.Notify,
  has_news: concurrent nonblocking fn() -> Bool,
) -> List<u8>? {
  connection.mark_idle()
  line = try connection.read_line_or(max_line_size, news, has_news)
  if line.trim().is_empty() { return none }
  @is_watching = false
  connection.idle_timeout = patience
  line
}

// A last line with no newline may have been cut short, so it isn't carried out. The read
// fails again if nothing is left, or if the listener has shut the caller out for speaking HTTP.
pub fn Caller.refuse_unfinished_line(edit self, edit connection: Connection) {
  rest = connection.read_some(max_line_size + 1)
  if not rest.trim().is_empty() { @refuse(edit connection, "unfinished_line") }
}

// ## Writing

// Sends the reply to a command that has been carried out.
pub fn Caller.reply(edit self, edit connection: Connection, text: Str) {
  @visit.count_command()
  @send(edit connection, text)
}

pub fn Caller.refuse(edit self, edit connection: Connection, error_name: Str) {
  @has_had_error = true
  @send(edit connection, "ERR {error_name}")
}

pub fn Caller.send(edit self, edit connection: Connection, line: Str) {
  connection.send("{line}\n")
}

pub fn Caller.flush(edit self, edit connection: Connection) { connection.flush() }

// ## Leaving

// Logs a warning, unless each line that was sent has been carried out or has had its error taken.
pub fn Caller.leave(take self, edit connection: Connection, reason: EndReason) {
  if reason is :closed and @has_had_error { wait_for_goodbye(edit connection) }

  has_lost_lines = match reason {
    :closed => false

    // A reset drops what the caller had yet to send. But it's also how a watcher usually leaves.
    :aborted if not @is_watching => true
    else => has_unread_input(connection)
  }

  has_lost_error = @has_had_error and (reason is :aborted or has_left_output(connection))
  if not has_lost_lines and not has_lost_error { (take @visit).end_quietly() }
}

// A caller that closes with replies unread resets the connection, and this waits to see if it will.
fn wait_for_goodbye(edit connection: Connection) {
  socket = connection.socket
  Net.shutdown(socket)
  tasks.limit_waits(patience, () => {
    loop {
      connection.mark_idle()
      _ = connection.read_some(piece_size) catch _ { break }
    }

    while Net.unacked_bytes(socket) > 0 and Net.peek(socket) is not :broken {
      if tasks.sleep(10ms) is not :woke { break }
    }
  })
}

// A shutdown doesn't wait for the last of the output to be acknowledged.
fn has_left_output(connection: Connection) -> Bool {
  Net.peek(connection.socket) is :broken
    or (Net.unacked_bytes(connection.socket) > 0 and not listener.is_draining())
}

fn has_unread_input(connection: Connection) -> Bool {
  var unread = copy connection.buffered()
  _ = Net.read_some(connection.socket, edit unread, piece_size)
  not unread.trim().is_empty()
}
