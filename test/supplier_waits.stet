// Times a supplier on the built broker, while buyers want other parts.
//
// The lists here are short and the limit is loose, since other scripts run beside this one.
// slow/supplier_waits.stet has the full lists, and a tighter limit.
import ./helpers/bystanders { Trial }

fn main() { Trial { list_size: 10_000, most_times: 8 }.run() }
