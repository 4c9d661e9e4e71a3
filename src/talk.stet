// Handles one connection: it reads each line, parses it, and sends the reply.
import net
import tasks
import server/listener
import ./protocol
import ./rehearsal

const max_line_size = 256

pub const options: listener.Options = listener.Options {
  shutdown_timeout: 4s,
  files_per_connection: 0,
  limits: tasks.Limits { cpu: :per_slice(10s), memory: (1 << 20) + 16 * max_line_size },
}

pub fn handle_connection(edit connection: listener.Connection) {
  loop {
    connection.mark_idle()  // A shutdown doesn't wait for a connection that is between requests.
    line = connection.read_line(max_line_size)
    if line.trim().is_empty() { continue }

    reply = rehearsal.answer(protocol.parse(line)) catch rejection {
      connection.send("ERR {rejection.name}\n")

      // The caller may be speaking some other protocol.
      if rejection is :unknown_command { return }
      continue
    }

    connection.send("{reply else return}\n")
  }
}

// The listener calls this whenever a connection ends, unless handle_connection returned normally.
pub fn send_goodbye(socket: net.Conn, reason: listener.EndReason) {
  match reason {
    :full => _ = Net.write(socket, "ERR too_many_connections\n")
    :too_long => _ = Net.write(socket, "ERR line_too_long\n")
    :draining | :idle | :stopped(_) | :closed | :aborted => {}
  }
}
