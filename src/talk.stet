// Handles one connection: it reads each line, parses it, and sends the reply.
import net
import tasks
import server/listener
import ./protocol { Rejection, Request }
import ./rehearsal

const max_line_size = 256

// Reports come of time passing, so a watcher looks for them at intervals, and isn't woken.
const watch_interval = 50ms
const never_woken = tasks.Notify.new()

// A connection has no memory limit of its own. Its buffers are bounded, and any request may have to
// play the show forward, which takes as much as the stage needs, whoever is asking.
pub const options: listener.Options = listener.Options {
  shutdown_timeout: 4s,
  files_per_connection: 0,
}

pub fn handle_connection(edit connection: listener.Connection) {
  loop {
    connection.mark_idle()  // A shutdown doesn't wait for a connection that is between requests.
    line = connection.read_line(max_line_size)
    if line.trim().is_empty() { continue }

    handle_request(edit connection, protocol.parse(line)) catch Rejection(rejection) {
      connection.send("ERR {rejection.name}\n")

      // The caller may be speaking some other protocol.
      if rejection is :unknown_command { return }
    }
  }
}

fn handle_request(edit connection: listener.Connection, request: Request) {
  reply = rehearsal.answer(request) else fail listener.EndReason.draining
  connection.send("{reply}\n")
  if request is :watch(after) { send_reports_until_input(edit connection, after) }
}

// Each watcher has its own place in the reports, so a slow one holds nobody else up.
fn send_reports_until_input(edit connection: listener.Connection, after: Size) {
  var next = after
  loop {
    connection.mark_idle()
    reports = rehearsal.next_reports(next) else fail listener.EndReason.draining
    for report in reports { connection.send("{report}\n") }
    next += reports.size
    if not reports.is_empty() {
      connection.flush()
      if not tasks.yield_now() { fail listener.EndReason.draining }
    } else if connection.wait_for_input_or(never_woken, watch_interval, () => false) is :input {
      return
    }
  }
}

// The listener calls this whenever a connection ends, unless handle_connection returned normally.
pub fn send_goodbye(socket: net.Conn, reason: listener.EndReason) {
  match reason {
    :full => _ = Net.write(socket, "ERR too_many_connections\n")
    :too_long => _ = Net.write(socket, "ERR line_too_long\n")
    :draining | :idle | :stopped(_) | :closed | :aborted => {}
  }
}
