// Judges whether a caller was heard to the end, and logs the one warning if it wasn't.
import logging
import tasks
import server/listener { Connection, EndReason }
import ./inbox { Inbox }

const close_timeout = 60s   // How long a caller has to close, once it has been sent an error.
const drain_size = 4 << 10  // What it sends meanwhile is dropped this much at a time.

// Logs the warning, unless each line that was sent has been carried out or has had its error taken.
pub fn judge(
  take progress: Progress,
  take inbox: Inbox,
  edit connection: Connection,
  reason: EndReason,
  is_watching: Bool,
) {
  has_lost_lines = match reason {
    :closed => false

    // A reset drops what the caller had yet to send. But it's also how a watcher usually leaves.
    :aborted if not is_watching => true
    else => inbox.has_unread_input(connection)
  }

  // Other callers can have its room during the wait.
  _ = take inbox
  if progress.has_had_error and reason is :closed { wait_for_close(edit connection) }
  has_lost_error = progress.has_had_error and (reason is :aborted or has_left_output(connection))

  carried_out = progress.finish()
  if has_lost_lines or has_lost_error { warn(carried_out) }
}

// A panic or a limit can stop a connection before it's judged, and that always gets the warning.
fn warn_of_stop(id: Int) {
  if CommandCounts.remove(id) is some(carried_out) { warn(carried_out) }
}

fn warn(carried_out: Int) {
  logging.warn("a caller went away with {carried_out} of its commands carried out")
}

// A caller that closes with replies unread resets the connection, and this waits to see if it will.
fn wait_for_close(edit connection: Connection) {
  socket = connection.socket
  Net.shutdown(socket)
  tasks.limit_waits(close_timeout, () => {
    loop {
      connection.mark_idle()
      _ = connection.read_some(drain_size) catch _ { break }
    }

    while Net.unacked_bytes(socket) > 0 and Net.peek(socket) is not :broken {
      if tasks.sleep(10ms) is not :woke { break }
    }
  })
}

// A shutdown doesn't wait for the last of the output to be acknowledged.
fn has_left_output(connection: Connection) -> Bool {
  Net.peek(connection.socket) is :broken
    or (Net.unacked_bytes(connection.socket) > 0 and not listener.is_draining())
}

// ## How far a caller has got

pub unique type Progress { id: Int, has_had_error: Bool = false } cleanup warn_of_stop(id)

pub fn Progress.new() -> Progress { Progress { id: CommandCounts.add() } }

pub fn Progress.count_command(self) { CommandCounts.increment(@id) }

pub fn Progress.note_error(edit self) { @has_had_error = true }

// Returns how many commands were carried out.
fn Progress.finish(take self) -> Int {
  carried_out = CommandCounts.remove(@id) else panic("only this and the cleanup remove a count")
  @cancel_cleanup()
  carried_out
}

// The counts are kept outside the connections' tasks, so that they outlast one that's stopped.
pub shared port CommandCounts = Counts { add, increment, remove }

pub type Counts { last_id: Int = 0, by_id: Map<Int, Int> = Map() }

pub fn Counts.new() -> Counts { Counts {} }

fn Counts.add(edit self) -> Int {
  @last_id += 1
  @by_id[@last_id] = 0
  @last_id
}

fn Counts.increment(edit self, id: Int) { @by_id[id] += 1 }

fn Counts.remove(edit self, id: Int) -> Int? { @by_id.swap_remove(id) }
