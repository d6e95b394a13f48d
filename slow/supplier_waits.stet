// Times a supplier's whole list on the built broker, while buyers want other parts. It needs a
// quiet machine, and starts in an empty folder, with the program's path in PROGRAM and a free port
// in PORT.
//
// README.md says that a list takes less than twice as long among these buyers, which is what was
// measured. This allows three times, to leave room for noise.
import settings
import /test/helpers/bystanders { Trial }

fn main() {
  port = settings.port("PORT") else panic("PORT isn't set")
  Trial { port, list_size: 100_000, most_times: 3 }.run()
}
