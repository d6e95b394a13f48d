// Checks of counts and times. Each says what it was about if it fails.
import error
import settings
import tasks
import server/listener

pub fn expect_count(what: Str, count: Int, expected: Int) {
  if count != expected { panic("{what}: expected {expected}, and got {count}") }
}

pub fn expect_within(limit: Duration, what: Str, taken: Duration) {
  if taken > limit { panic("{what} took {taken}, which is over {limit}") }
  Log.line("{what} took {taken}")
}

// Returns how long the work took. It's stopped if it's still waiting at the limit.
pub fn run_within(
  limit: Duration,
  what: Str,
  work: fn() fails listener.EndReason | error.Error | settings.Invalid,
) -> Duration {
  start = Clock.monotonic()
  tasks.limit_waits(limit, work) catch e {
    panic("{what}: stopped after {Clock.monotonic() - start}, with {e}")
  }

  taken = Clock.monotonic() - start
  Log.line("{what} took {taken}")
  taken
}
