// Keeps one connection's long work from holding up the others.
import tasks

// The connection's task was canceled, and its feed can't be used again.
pub data Interrupted {}

pub fn let_others_run() {
  if not tasks.yield_now() { fail Interrupted {} }
}
