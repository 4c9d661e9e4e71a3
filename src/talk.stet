// Handles one connection: it reads each line, parses it, and sends the reply.
import net
import tasks
import server/listener
import ./protocol { Rejection, Request }
import ./rehearsal

const max_line_size = 256

// A connection has no memory limit of its own. Its buffers are bounded, and any request may have to
// play the show forward, which takes as much as the stage needs, whoever is asking.
pub const options: listener.Options = listener.Options {
  shutdown_timeout: 4s,
  files_per_connection: 0,
}

pub fn handle_connection(edit connection: listener.Connection) {
  answer_commands(edit connection) catch :closed { refuse_unfinished_line(edit connection) }
}

// A last line with no newline may have been cut short, so it isn't carried out. The read
// fails again if nothing is left, or if the listener has shut the caller out for speaking HTTP.
fn refuse_unfinished_line(edit connection: listener.Connection) {
  rest = connection.read_some(max_line_size + 1)
  if not rest.trim().is_empty() { connection.send("ERR unfinished_line\n") }
}

fn answer_commands(edit connection: listener.Connection) {
  var line = read_command(edit connection)
  loop {
    watch_from = handle_request(edit connection, protocol.parse(line)) catch Rejection(rejection) {
      connection.send("ERR {rejection.name}\n")

      // The caller may be speaking some other protocol.
      if rejection is :unknown_command { return }
      none
    }

    line = if watch_from is some(after) {
      send_reports_until_command(edit connection, after)
    } else {
      read_command(edit connection)
    }
  }
}

// Sends the reply. For a WATCH, it returns the number of reports to leave out.
fn handle_request(edit connection: listener.Connection, request: Request) -> Size? {
  reply = rehearsal.answer(request) else fail listener.EndReason.draining
  connection.send("{reply}\n")
  if request is :watch(after) { after } else { none }
}

// Returns the next line that isn't blank.
fn read_command(edit connection: listener.Connection) -> List<u8> {
  loop {
    connection.mark_idle()  // A shutdown doesn't wait for a connection that is between requests.
    line = connection.read_line(max_line_size)
    if not line.trim().is_empty() { return line }
  }
}

// Returns the next line that isn't blank, and sends reports until all of it has arrived. Each
// watcher has its own place in the reports, so a slow one holds nobody else up.
fn send_reports_until_command(edit connection: listener.Connection, after: Size) -> List<u8> {
  connection.idle_timeout = forever
  var next = after
  loop {
    connection.mark_idle()
    reports = rehearsal.next_reports(next)
    for report in reports { connection.send("{report}\n") }
    next += reports.size
    if not reports.is_empty() {
      connection.flush()
      if not tasks.yield_now() { fail listener.EndReason.draining }
      continue
    }

    line = connection.read_line_or(
      max_line_size,
      rehearsal.report_added,
      () => rehearsal.report_count() > next,
    ) else continue

    if not line.trim().is_empty() {
      connection.idle_timeout = options.idle_timeout
      return line
    }
  }
}

// The listener calls this whenever a connection ends, unless handle_connection returned normally.
pub fn send_goodbye(socket: net.Conn, reason: listener.EndReason) {
  match reason {
    :full => _ = Net.write(socket, "ERR too_many_connections\n")
    :too_long => _ = Net.write(socket, "ERR line_too_long\n")
    :draining | :idle | :stopped(_) | :closed | :aborted => {}
  }
}
