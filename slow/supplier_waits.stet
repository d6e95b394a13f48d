// Times a supplier's whole list on the built broker, while buyers want other parts. It needs a
// quiet machine.
//
// README.md says that a list takes less than twice as long among these buyers, which is what was
// measured. This allows three times, to leave room for noise.
import /test/helpers/bystanders { Trial }

fn main() { Trial { list_size: 100_000, most_times: 3 }.run() }
