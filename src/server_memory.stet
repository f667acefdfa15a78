// How much memory the server has, and whether it's full.
import runtime
import serving

// In bytes. It's taken to be 1 GiB if it isn't known.
pub fn limit() -> Int { runtime.read(:memory_limit) else (1 << 30) }

// The store refuses the changes that add data once lasting data takes more of the limit than this.
const full_percent = 75

pub fn is_full() -> Bool { serving.lasts_past(part: full_percent, pages: 0) }
