// Keeps one connection's long work from holding up the others, or its own requests.
import tasks

// The connection's task was canceled, and its feed can't be used again.
pub data Interrupted {}

pub shared port Pace = Pacer { count_step, steps, charge }

default Pace = Pacer {}

type Pacer {
  step_count: Int = 0,  // Work takes no time in a test, so a test measures it in steps.
  account: Account? = none,
}

// Searches have been charged for their time up to one moment, and will have paid at another.
data Account { charged_through: MonotonicTime, paid_at: MonotonicTime }

fn Pacer.count_step(edit self) { @step_count +%= 1 }

fn Pacer.steps(self) -> Int { @step_count }

// Long work calls this at each step, such as for each offer that it reads.
pub fn let_others_run() {
  Pace.count_step()
  if not tasks.yield_now() { fail Interrupted {} }
}

// ## Rests between a search's turns
//
// A busy task lets the others run once a millisecond, and a supplier could make ten changes in that
// time. So while offers are changing, all searches together get two fifths of the time.

fn with_rest(work: Duration) -> Duration { work * 5 / 2 }

// Charges for a turn, and returns when the searches will have rested for long enough.
fn Pacer.charge(edit self, start: MonotonicTime, end: MonotonicTime) -> MonotonicTime {
  account = @account else Account { charged_through: start, paid_at: start }

  // Turns that overlap share their time, so that's only charged once.
  from = max(start, account.charged_through)
  paid_at = max(max(account.paid_at, from) + with_rest(end - from), start + with_rest(end - start))
  @account = Account { charged_through: end, paid_at }
  paid_at
}

// A rest that's no longer than this isn't taken, so a light load is served as soon as it can be.
const shortest_rest = 1ms

// When one connection's search may take its next turn.
pub type Rest {
  for_suppliers: MonotonicTime,
  for_requests: MonotonicTime,  // Requests that were sent ahead get half of the time.
  revision: Int = 0,            // the catalog's, at the end of the last turn
}

pub fn Rest.new(now: MonotonicTime) -> Rest { Rest { for_suppliers: now, for_requests: now } }

pub fn Rest.time_left(self, now: MonotonicTime, has_requests: Bool) -> Duration {
  end = if has_requests { max(@for_suppliers, @for_requests) } else { @for_suppliers }
  max(end - now, 0s)
}

// Suppliers on many connections can make changes this fast even during a turn, and need no rest.
const quick_change = 100us

// Where things stand at the start or the end of a turn.
pub data Mark {
  time: MonotonicTime,
  revision: Int,          // the catalog's
  waited: Duration = 0s,  // how long the connection has waited for its reader, which isn't work
}

// Begins the rest that follows a turn.
pub fn Rest.begin(edit self, start: Mark, end: Mark) {
  worked = end.time - start.time - (end.waited - start.waited)
  if worked > shortest_rest { @for_requests = end.time + worked }

  are_offers_changing = end.revision != @revision
  @revision = end.revision
  were_suppliers_slowed = worked > quick_change * (end.revision - start.revision)
  if are_offers_changing and were_suppliers_slowed {
    paid_at = Pace.charge(end.time - worked, end.time)
    if paid_at - end.time > shortest_rest { @for_suppliers = paid_at }
  }
}
