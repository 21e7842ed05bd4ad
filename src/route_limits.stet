// Limits that routes in several modules need.
import server/http

// For a route whose work grows with the number of files in a restore. That includes one that only
// sets the address, since a restore is a single row with all of its pieces, which each edit copies,
// checks against `State.rules` and saves whole.
pub const whole_restore = http.Options { cpu: 10s, memory: 1 << 30 }
