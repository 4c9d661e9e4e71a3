// Gathers the lines for a caller, and sends them for as long as it's making progress.
import net
import tasks
import server/listener { Connection, EndReason }
import ./inbox { Inbox }

const batch_size = 4 << 10  // Replies are sent once this much has gathered.
const stall_timeout = 60s   // How long replies may wait, with none read and no more lines taken.

// A watcher that isn't reading keeps its place, so long as it has sent less than this. Raising it
// would take a larger `piece_size` in inbox.stet, since a whole piece of input is held.
const stalled_watcher_input_limit = 4 << 10

pub type Outbox { unsent: Text = "" }

pub fn Outbox.new() -> Outbox { Outbox {} }

pub fn Outbox.is_empty(self) -> Bool { @unsent.is_empty() }

pub fn Outbox.has_full_batch(self) -> Bool { @unsent.size >= batch_size }

pub fn Outbox.add(edit self, line: Str) {
  @unsent.add(line)
  @unsent.push('\n')
}

// Has the inbox read ahead while it waits. `Connection.send_while_reading` reads ahead too, but its
// limit is for one caller, and not for them all.
pub fn Outbox.flush(edit self, edit connection: Connection, edit inbox: Inbox, is_watching: Bool) {
  output = replace(edit @unsent, "")
  var sent = 0, last_progress = Clock.monotonic()
  while sent < output.size {
    :sent(count) =
      Net.write_some(connection.socket, output.bytes[sent..]) else fail EndReason.aborted
    sent += count
    if count > 0 or inbox.read_ahead(edit connection) {
      last_progress = Clock.monotonic()
    } else if Clock.monotonic() - last_progress < stall_timeout
        or may_stall(connection, inbox, is_watching) {
      wait_for_socket(connection, inbox)
    } else {
      fail EndReason.aborted
    }
  }
}

// TCP can hide a slow reader's progress for minutes, and a watcher mustn't be cut off for that.
fn may_stall(connection: Connection, inbox: Inbox, is_watching: Bool) -> Bool {
  is_watching
    and not inbox.holds_lines()
    and connection.buffered_size() < stalled_watcher_input_limit
}

// It waits for a second at most, in case other callers have made room by then.
fn wait_for_socket(connection: Connection, inbox: Inbox) {
  socket = connection.socket
  to_read: List<net.ConnId> = if inbox.can_read_ahead(connection) { [socket] } else { [] }
  _ = tasks.limit_waits(1s, () => Net.wait_for_any(to_read, [socket]))
  if tasks.is_canceled() { fail EndReason.aborted }
}
