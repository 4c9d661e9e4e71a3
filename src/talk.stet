// Handles one connection: it reads each line, parses it, and sends the reply.
import net
import tasks
import server/listener { Connection }
import ./caller { Caller, idle_timeout }
import ./inbox { has_unfinished_line }
import ./protocol { Rejection, Request }
import ./replies
import ./shared_rehearsal

// A connection has no memory limit of its own. Its buffers are bounded, and any request may have to
// play the show forward, which takes as much as the stage needs, whoever is asking.
pub fn options(max_connections: Size) -> listener.Options {
  wanted = listener.Options {
    max_connections,
    evict_when_full: :never,  // A caller that has been let in keeps its place.
    idle_timeout,
    shutdown_timeout: 4s,
    files_per_connection: 0,
  }

  // The listener would complain at every start if there's memory for more than there are files for.
  listener.Options { ..wanted, max_connections: wanted.effective_max_connections() }
}

pub fn handle_connection(edit connection: Connection) {
  var caller = Caller()
  converse(edit caller, edit connection) catch reason {
    caller.leave(edit connection, reason)
    fail reason
  }

  caller.leave(edit connection, :closed)
}

fn converse(edit caller: Caller, edit connection: Connection) {
  answer_commands(edit caller, edit connection) catch reason {
    match reason {
      // A last line with no newline may have been cut short, so it isn't carried out.
      :closed => if has_unfinished_line(edit connection) { caller.refuse(:unfinished_line) }
      :too_long => caller.refuse(:line_too_long)
      else => fail reason
    }
  }

  caller.flush(edit connection)
}

fn answer_commands(edit caller: Caller, edit connection: Connection) {
  var line = caller.read_command(edit connection)
  loop {
    watch_from = handle_request(edit caller, protocol.parse(line)) catch Rejection(rejection) {
      caller.refuse(rejection)

      // The caller may be speaking some other protocol.
      if rejection is :unknown_command { return }
      none
    }

    line = if watch_from is some(after) {
      send_reports_until_command(edit caller, edit connection, after)
    } else {
      caller.read_command(edit connection)
    }
  }
}

// Sends the reply. For a WATCH, it returns the number of reports to leave out.
fn handle_request(edit caller: Caller, request: Request) -> Size? {
  reply = shared_rehearsal.answer(request) else fail listener.EndReason.draining
  caller.reply(reply)
  if request is :watch(after) { after } else { none }
}

// Returns the next line that isn't blank, and sends reports until all of it has arrived. Each
// watcher has its own place in the reports, so a slow one holds nobody else up.
fn send_reports_until_command(
  edit caller: Caller,
  edit connection: Connection,
  after: Size,
) -> List<u8> {
  caller.begin_watch(edit connection)
  var next = after
  loop {
    reports = shared_rehearsal.next_reports(next)
    for notice in reports { caller.tell(replies.notice_line(notice)) }
    next += reports.size
    if not reports.is_empty() {
      caller.flush(edit connection)
      if not tasks.yield_now() { fail listener.EndReason.draining }
      continue
    }

    if caller.read_command_or(
      edit connection,
      shared_rehearsal.report_added,
      () => shared_rehearsal.report_count() > next,
    ) is some(line) {
      return line
    }
  }
}

// The listener calls this whenever a connection ends, unless handle_connection returned normally.
pub fn turn_away_if_full(socket: net.Conn, reason: listener.EndReason) {
  if reason is :full {
    _ = Net.write(socket, "{replies.error(:too_many_connections)}\n")
  }
}
