// Shares out the memory that the process may use, so that callers can't take what the show needs.
import runtime

const max_cues = 1_000_000  // Every take's reports are kept until the server stops.

// What's set aside for each cue, and for the rest of the server. A cue, its line on the sheet and
// its report take up to about 350 bytes, and shared state may only fill three quarters of the
// process's memory.
const bytes_per_cue = 512
const bytes_besides_cues = 8 << 20

// A watcher takes about 20 KB, and a caller that has stopped reading about 30, or 45 if it's owed
// the longest reply. Connections get a sixteenth of the memory, and some of `bytes_besides_cues`.
const bytes_per_connection = 32 << 10
const base_bytes_for_connections = 2560 << 10

pub data Budget {
  cues: Size,
  connections: Size,
  held_bytes: Size,  // For the lines that all callers have sent ahead of reading their replies.
}

// A cue goes on needing more memory after it's taken, so what's free as it arrives is no guide.
fn Budget.new(memory_bytes: Size) -> Budget {
  Budget {
    cues: ((memory_bytes - bytes_besides_cues) / bytes_per_cue).clamp(0, max_cues),
    connections: (base_bytes_for_connections + memory_bytes / 16) / bytes_per_connection,
    held_bytes: memory_bytes / 16,
  }
}

// With no limit, as in a test, it's that of the smallest machine that takes the most cues.
pub fn for_this_process() -> Budget { Budget(runtime.read(:memory_limit) else (512 << 20)) }

expect for_this_process().cues == 1_000_000
expect Budget(512 << 20).cues == 1_000_000 and Budget(512 << 20).held_bytes == 32 << 20
expect Budget(16 << 20).cues == 16_384 and Budget(16 << 20).connections == 112
