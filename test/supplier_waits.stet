// Times a supplier on the built broker, while buyers want other parts.
//
// The lists here are short and the limit is loose, since other scripts run beside this one.
// slow/supplier_waits.stet has the full lists, and a tighter limit.
import settings
import ./helpers/bystanders { Trial }

fn main() {
  port = settings.port("PORT") else panic("PORT isn't set")
  Trial { port, list_size: 10_000, most_times: 8 }.run()
}
