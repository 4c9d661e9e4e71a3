// fountain --listen HOST:PORT
//
// A simulated show fountain that takes its cues over TCP. README.md lists the commands.

import cli
import net
import tasks
import server/listener
import ./layout { Layout }
import ./rehearsal { Shared }
import ./talk

data Options is cli.Cli {
  listen: net.Address,  // where callers connect
}

// The exit code is 2 for a bad option, and 1 for any other failure.
fn main() {
  Options { listen: address } = cli.read<Options>("fountain")
  with Shared = rehearsal.new(Layout(layout.atrium())) {
    has_listened = listener.serve(
      address.host,
      address.port,
      talk.options,
      port => Console.line("listening on {address.line_with_port(port)}"),
      connection => talk.handle_connection(edit connection),
      talk.send_goodbye,
    )
    if not has_listened { tasks.quit(1) }
  }
}
