// Times a supplier's whole list on the built broker, while buyers want other parts. It needs a
// quiet machine, and starts in an empty folder, with the program's path in PROGRAM and a free port
// in PORT.
import settings
import /test/bystanders { Trial }

fn main() {
  port = settings.port("PORT") else panic("PORT isn't set")
  Trial { port, list_size: 100_000, most_times: 3 }.run()
}
