// fountain --listen HOST:PORT [--layout FILE]
//
// A simulated show fountain that takes its cues over TCP. README.md lists the commands.

import cli
import net
import settings
import tasks
import server/config
import server/listener
import ./budget
import ./departure { CommandCounts, Counts }
import ./held_lines { HeldInput, Room }
import ./layout { Drawing, Layout }
import ./shared_rehearsal { Shared }
import ./talk

data Options is cli.Cli {
  listen: net.Address,  // where callers connect
  layout: cli.File?,    // a JSON file that describes the fountain (the built-in atrium by default)
}

fn load_layout(file: cli.File?) -> Layout {
  drawing = if file is some(given) {
    settings.json_file<Drawing>(given.path())
  } else {
    layout.atrium()
  }

  Layout(drawing) catch flaw { fail config.exit_error(2, "bad layout: {flaw}") }
}

// The exit code is 2 for a bad option or layout, and 1 for any other failure.
fn main() {
  Options { listen: address, layout: file } = cli.read<Options>("fountain")
  limits = budget.for_this_process()
  with Shared = shared_rehearsal.new(load_layout(file), limits.cues),
      HeldInput = Room(limits.held_bytes),
      CommandCounts = Counts() {
    has_listened = listener.serve(
      address.host,
      address.port,
      talk.options(limits.connections),
      port => Console.line("listening on {address.line_with_port(port)}"),
      connection => talk.handle_connection(edit connection),
      talk.turn_away_if_full,
      background: shared_rehearsal.keep_up,
    )
    if not has_listened { tasks.quit(1) }
  }
}
