// Keeps one connection's long work from holding up the others.
import tasks

// The connection's task was canceled, and its feed can't be used again.
pub data Interrupted {}

pub shared port Pace = Pacer { count_step, steps }

default Pace = Pacer {}

// Work takes no time in a test, so a test measures it in steps.
type Pacer { step_count: Int = 0 }

fn Pacer.count_step(edit self) { @step_count +%= 1 }

fn Pacer.steps(self) -> Int { @step_count }

// Long work calls this at each step, such as for each offer that it reads.
pub fn let_others_run() {
  Pace.count_step()
  if not tasks.yield_now() { fail Interrupted {} }
}
