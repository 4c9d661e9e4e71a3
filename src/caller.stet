// One caller's side of a conversation: the commands that it sends, and what it's sent back.
import tasks
import server/listener { Connection, EndReason }
import ./departure { Progress }
import ./inbox { Inbox }
import ./outbox { Outbox }
import ./protocol { Rejection }
import ./replies

pub const idle_timeout = 60s  // How long a caller may be silent, unless it's watching.

pub type Caller {
  progress: Progress,
  inbox: Inbox = Inbox(),
  outbox: Outbox = Outbox(),
  is_watching: Bool = false,
}

pub fn Caller.new() -> Caller { Caller { progress: Progress() } }

// ## Commands

// Returns the next line that isn't blank.
pub fn Caller.read_command(edit self, edit connection: Connection) -> List<u8> {
  loop {
    @prepare_to_read(edit connection)
    line = @inbox.read_line(edit connection)
    if not line.trim().is_empty() { return line }
  }
}

// A watcher may be silent for as long as it likes.
pub fn Caller.begin_watch(edit self, edit connection: Connection) {
  @is_watching = true
  connection.idle_timeout = forever
}

// Returns the command that ends a watch, or none if a blank line or some news came first.
pub fn Caller.read_command_or(
  edit self,
  edit connection: Connection,
  news: tasks.Notify,
  has_news: concurrent nonblocking fn() -> Bool,
) -> List<u8>? {
  @prepare_to_read(edit connection)
  line = try @inbox.read_line_or(edit connection, news, has_news)
  if line.trim().is_empty() { return none }
  @is_watching = false
  connection.idle_timeout = idle_timeout
  line
}

// Replies are gathered while more lines are at hand, but none is kept back during a wait.
fn Caller.prepare_to_read(edit self, edit connection: Connection) {
  if not @inbox.has_line(connection) or @outbox.has_full_batch() { @flush(edit connection) }

  // A shutdown doesn't wait for a connection that is between requests.
  if not @inbox.holds_lines() and @outbox.is_empty() { connection.mark_idle() }
}

// ## Replies

// Adds a line to those that the next flush will send.
pub fn Caller.tell(edit self, line: Str) { @outbox.add(line) }

// Tells it the reply to a command that has been carried out.
pub fn Caller.reply(edit self, text: Str) {
  @progress.count_command()
  @tell(text)
}

pub fn Caller.refuse(edit self, rejection: Rejection) {
  @progress.note_error()
  @tell(replies.error(rejection))
}

pub fn Caller.flush(edit self, edit connection: Connection) {
  @outbox.flush(edit connection, edit @inbox, @is_watching)
}

// ## Leaving

// Ends the conversation, with a warning in the log if the caller wasn't heard to the end.
pub fn Caller.leave(take self, edit connection: Connection, reason: EndReason) {
  departure.judge(take @progress, take @inbox, edit connection, reason, @is_watching)
}
