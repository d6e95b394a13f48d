// Starts and stops the built broker, for the scripts in test/ and slow/.
//
// A script starts in an empty folder, with the program's path in PROGRAM and a free port in PORT.
import exec
import net
import settings

// The suppliers that it knows.
pub table Supplier | token: Literal {
  acme             | "0123456789abcdef"
  bolt             | "fedcba9876543210"
}

pub fn port() -> net.Port { settings.port("PORT") else panic("PORT isn't set") }

pub fn start_broker(memory: Setting = "2G", folder: Str = "data") -> exec.Child {
  program = Env.get("PROGRAM") else panic("PROGRAM isn't set")
  command = exec.any_program(program, ["--listen", "127.0.0.1:{port()}", "--data", folder])
  tokens: Setting = "acme:{Supplier.acme.token},bolt:{Supplier.bolt.token}"
  suppliers = exec.EnvVar { name: "SUPPLIERS", value: tokens }
  limit = exec.EnvVar { name: "STET_MEMORY", value: memory }
  :started(broker) = exec.start(command, exec.Start { output: :pipe, settings: [suppliers, limit] })
    else panic("the broker didn't start")
  if Exec.stream(broker, :output)?.next() is none { panic("the broker didn't listen") }
  broker
}

pub fn stop_broker(broker: exec.Child) {
  if exec.stop(broker, :term, 10s) is not :exited(0) { panic("the broker didn't stop cleanly") }
}

// The broker has whatever an earlier one saved in that folder.
pub fn with_broker<E>(memory: Setting = "2G", folder: Str = "data", run: fn() fails E) {
  broker = start_broker(memory, folder)
  run()
  stop_broker(broker)
}
