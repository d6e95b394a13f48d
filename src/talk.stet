// Handles one connection. A write gets its reply only once it's safely on disk.
import error
import net
import server/auth_throttle
import server/config
import server/listener { Connection }
import server/rules
import ./catalog { database }
import ./parts { Name }
import ./protocol
import ./rejection { Rejection }

const max_line_size = 1_024

pub const options: listener.Options = listener.Options {
  request_read_timeout: 30s,
  shutdown_timeout: 4s,
  files_per_connection: 0,
}

type Session { supplier: Name? = none }

pub fn handle_connection(edit connection: Connection, tokens: config.Tokens) {
  var session = Session {}
  loop {
    connection.mark_idle()  // A shutdown doesn't wait for a connection that is between requests.
    line = connection.read_line(max_line_size)
    session.respond(edit connection, line, tokens) catch e {
      match e {
        listener.EndReason(reason) => fail reason
        Rejection(reason) => {
          connection.send("{reason.reply()}\n")
          if reason.ends_connection() { return }
        }
        error.Error(failure) => {
          Log.line("can't save a change: {failure}")
          return connection.send("ERR down\n")
        }
      }
    }
  }
}

fn Session.respond(edit self, edit connection: Connection, line: [u8], tokens: config.Tokens) {
  match protocol.parse(line, @supplier) {
    :sign_in(token) => {
      supplier = identify(connection.socket, token, tokens)
      @supplier = supplier
      connection.send("OK {supplier}\n")
    }
    :offer(offer) => {
      database.change(rules.no_caller(), (catalog, _) => catalog.publish(offer))
      connection.send("OK {offer.extremes.show(offer.kind.unit)}\n")
    }
    :withdraw(supplier, id) => {
      database.change(rules.no_caller(), (catalog, _) => catalog.withdraw(supplier, id))
      connection.send("OK\n")
    }
    :list_offers(supplier) => {
      ids = database.state().ids_of(supplier)
      connection.send("OK {ids.size}\n")
      for chunk in ids.chunks(1_000) { connection.send("{chunk.join("\n")}\n") }
    }
  }
}

fn identify(socket: net.Conn, token: Str, tokens: config.Tokens) -> Name {
  match auth_throttle.verify_token_text(socket, token, tokens) {
    :valid(name) => Name.of(name) else panic("main has checked the suppliers' names")
    :invalid => fail Rejection.token
    :try_later => fail Rejection.later
  }
}

// The listener calls this whenever a connection ends, unless handle_connection returned normally.
pub fn send_goodbye(socket: net.Conn, reason: listener.EndReason) {
  match reason {
    :full => _ = Net.write(socket, "BYE full\n")
    :idle => _ = Net.write(socket, "BYE idle\n")
    :draining => _ = Net.write(socket, "BYE shutdown\n")
    :too_long => _ = Net.write(socket, "BYE too-long\n")
    :stopped(_) | :closed | :aborted => {}
  }
}
