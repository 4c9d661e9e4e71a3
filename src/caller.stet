// One caller's side of a conversation: the commands that it sends, and what it's sent back.
import tasks
import server/listener { Connection, EndReason }
import ./inbox { Inbox }
import ./outbox { Outbox }
import ./protocol { Rejection }
import ./visit { Visit }

pub const idle_timeout = 60s  // How long a caller may be silent, unless it's watching.
const close_timeout = 60s     // How long a caller has to close, once it has been sent an error.

pub type Caller {
  visit: Visit,
  inbox: Inbox = Inbox(),
  outbox: Outbox = Outbox(),
  is_watching: Bool = false,
  has_had_error: Bool = false,
}

pub fn Caller.new() -> Caller { Caller { visit: Visit() } }

// ## Commands

// Returns the next line that isn't blank.
pub fn Caller.read_command(edit self, edit connection: Connection) -> List<u8> {
  loop {
    @prepare_to_read(edit connection)
    line = @inbox.read_line(edit connection)
    if not line.trim().is_empty() { return line }
  }
}

// A watcher may be silent for as long as it likes.
pub fn Caller.begin_watch(edit self, edit connection: Connection) {
  @is_watching = true
  connection.idle_timeout = forever
}

// Returns the command that ends a watch, or none if a blank line or some news came first.
pub fn Caller.read_command_or(
  edit self,
  edit connection: Connection,
  news: tasks.Notify,
  has_news: concurrent nonblocking fn() -> Bool,
) -> List<u8>? {
  @prepare_to_read(edit connection)
  line = try @inbox.read_line_or(edit connection, news, has_news)
  if line.trim().is_empty() { return none }
  @is_watching = false
  connection.idle_timeout = idle_timeout
  line
}

// Replies are gathered while more lines are at hand, but none is kept back during a wait.
fn Caller.prepare_to_read(edit self, edit connection: Connection) {
  if not @inbox.has_line(connection) or @outbox.has_full_batch() { @flush(edit connection) }

  // A shutdown doesn't wait for a connection that is between requests.
  if not @inbox.holds_lines() and @outbox.is_empty() { connection.mark_idle() }
}

// ## Replies

// Adds a line to those that the next flush will send.
pub fn Caller.tell(edit self, line: Str) { @outbox.add(line) }

// Tells it the reply to a command that has been carried out.
pub fn Caller.reply(edit self, text: Str) {
  @visit.count_command()
  @tell(text)
}

pub fn Caller.refuse(edit self, rejection: Rejection) {
  @has_had_error = true
  @tell(rejection.reply())
}

pub fn Caller.flush(edit self, edit connection: Connection) {
  @outbox.flush(edit connection, edit @inbox, @is_watching)
}

// ## Leaving

// Logs a warning, unless each line that was sent has been carried out or has had its error taken.
pub fn Caller.leave(take self, edit connection: Connection, reason: EndReason) {
  has_lost_lines = match reason {
    :closed => false

    // A reset drops what the caller had yet to send. But it's also how a watcher usually leaves.
    :aborted if not @is_watching => true
    else => @inbox.has_unread_input(connection)
  }

  @inbox = Inbox()
  if reason is :closed and @has_had_error { wait_for_close(edit connection) }
  has_lost_error = @has_had_error and (reason is :aborted or has_left_output(connection))
  if not has_lost_lines and not has_lost_error { (take @visit).end_quietly() }
}

// A caller that closes with replies unread resets the connection, and this waits to see if it will.
fn wait_for_close(edit connection: Connection) {
  socket = connection.socket
  Net.shutdown(socket)
  tasks.limit_waits(close_timeout, () => {
    loop {
      connection.mark_idle()
      _ = connection.read_some(4 << 10) catch _ { break }
    }

    while Net.unacked_bytes(socket) > 0 and Net.peek(socket) is not :broken {
      if tasks.sleep(10ms) is not :woke { break }
    }
  })
}

// A shutdown doesn't wait for the last of the output to be acknowledged.
fn has_left_output(connection: Connection) -> Bool {
  Net.peek(connection.socket) is :broken
    or (Net.unacked_bytes(connection.socket) > 0 and not listener.is_draining())
}
