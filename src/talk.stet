// Handles one connection. A write gets its reply only once it's safely on disk.
import error
import net
import server/config
import server/listener { Connection }
import server/saved_state
import ./announcement { Announcement, announce }
import ./buyers { Buyers, Place }
import ./catalog { Catalog, database }
import ./feed { Feed }
import ./news { News }
import ./notices
import ./protocol
import ./rejection { Rejection }
import ./supplier { Supplier, sign_in }
import ./pacing { Rest }

const max_line_size = 1_024
const write_size = 32 << 10  // Notices are gathered into writes of about this many bytes.

pub const options: listener.Options = listener.Options {
  request_read_timeout: 30s,
  shutdown_timeout: 4s,
  queues_new_callers: false,  // A search may last for hours, so nobody can wait for one to end.
  files_per_connection: 0,
  memory_per_connection: 1 << 20,  // As many full shortlists as it may have take about 1,000 KB.
}

type Session { supplier: Supplier? = none, feed: Feed = Feed(), place: Place? = none, rest: Rest }
  // A connection has a buyer's place for just as long as it holds a need.
  claim (@place is none) == @feed.is_empty()

pub fn handle_connection(edit connection: Connection, tokens: config.Tokens) {
  // No request is answered until the notices have been brought up to date since it was read.
  claim before Session.respond {
    after Session.wait_for_line returned _ { Session.push_notices returned _ }
  }

  // Nothing that's sent is left waiting for a later search or save.
  claim never uses Connection.send except [send_now]

  // Every notice comes from a step whose claims say what it may be.
  claim never uses announce except [Feed.catch_up, Feed.search]
  claim never uses notices.line except [send_later]

  var session = Session { rest: Rest(Clock.monotonic()) }
  loop {
    // A blank line is the same as none.
    line = session.wait_for_line(edit connection) else []
    if protocol.is_blank(line) {
      session.push_news(edit connection)
      continue
    }

    // So a buyer who gets a reply has heard of every withdrawal that was confirmed before it asked.
    session.push_notices(edit connection)
    session.respond(edit connection, line, tokens) catch e {
      match e {
        listener.EndReason(reason) => fail reason
        Rejection(reason) => {
          send_now(edit connection, "{reason.reply()}\n")
          if reason.ends_connection() { return }
        }
        error.Error(failure) => {
          Log.line("can't save a change: {failure}")
          return send_now(edit connection, "ERR down\n")
        }
      }
    }

    session.push_notices(edit connection)
  }
}

fn Session.push_notices(edit self, edit connection: Connection) fails listener.EndReason {
  claim if succeeds {
    any saved_state.Database<Catalog>.state returned state {
      any Feed.catch_up(latest: latest) returned _ { identical(latest, state) }
    }
  }

  @push_through(edit connection, database.state())
}

// Between requests, a buyer keeps in step with the editions.
fn Session.push_news(edit self, edit connection: Connection) fails listener.EndReason {
  edition = News.latest()
  @feed.pass_over(edition)
  @push_through(edit connection, edition.catalog)
}

fn Session.push_through(edit self, edit connection: Connection, latest: Frozen<Catalog>)
    fails listener.EndReason {
  claim if succeeds {
    any Feed.catch_up(latest: reached) returned _ { identical(reached, latest) }
  }

  var output = Output {}
  {
    @feed.catch_up(latest, told => send_later(edit connection, edit output, told))

    (start, revision) = (Clock.monotonic(), database.state().revision)
    is_brief = @rest.time_left(start, connection.buffered_size() > 0) > 0s
    takes_turn = not is_brief and @feed.is_searching()
    output.waited = 0s
    @feed.search(told => send_later(edit connection, edit output, told), is_brief: is_brief)
    if takes_turn {
      end = Clock.monotonic()
      @rest.begin(end, end - start - output.waited, revision, database.state().revision)
    }
  } catch pacing.Interrupted(_) {
    fail listener.EndReason.aborted
  }

  if not output.unsent.is_empty() { send_now(edit connection, output.unsent) }
}

// The notices that haven't been written yet, and how long writing the others took.
data Output { unsent: Text = "", waited: Duration = 0s }

fn send_later(edit connection: Connection, edit output: Output, told: Announcement) {
  output.unsent.add(notices.line(told.notice))
  if output.unsent.size >= write_size {
    start = Clock.monotonic()
    send_now(edit connection, output.unsent)
    output.unsent.clear()
    output.waited += Clock.monotonic() - start
  }
}

// `send` alone holds the text back for as long as more requests are waiting. And a write is the
// only way to find out that the client who sent them has left.
fn send_now(edit connection: Connection, text: Str) {
  claim if succeeds {
    after Connection.send returned _ { Connection.flush returned _ }
  }

  connection.send(text)
  connection.flush()
}

// Returns none if there may be notices to push first.
fn Session.wait_for_line(self, edit connection: Connection) -> List<u8>? {
  connection.mark_idle()  // A shutdown doesn't wait for a connection that is between requests.
  if @feed.is_empty() {
    connection.idle_timeout = options.idle_timeout
    return connection.read_line(max_line_size)
  }

  connection.idle_timeout = forever  // A buyer may only listen. TCP keepalive drops a dead one.
  (revision, is_searching) = (@feed.revision(), @feed.is_searching())
  rest = @rest.time_left(Clock.monotonic(), has_requests: false)
  if is_searching and rest > 0s {
    _ = connection.wait_for_input_or(news.published, rest, () => news.is_after(revision))
  }

  connection.read_line_or(
    max_line_size,
    news.published,
    () => is_searching or news.is_after(revision),
  )
}

fn Session.respond(edit self, edit connection: Connection, line: [u8], tokens: config.Tokens) {
  // A change is confirmed only once it has been saved.
  claim before Connection.send {
    every protocol.parse returned request {
      match request {
        :offer(offer) => Supplier.publish(offer: offer) returned _
        :withdraw(owner, id) => Supplier.withdraw(owner: owner, id: id) returned _
        else => true
      }
    }
  }

  match protocol.parse(line, @supplier?.name) {
    :sign_in(token) => {
      @supplier = sign_in(connection.socket, token, tokens)
      send_now(edit connection, "OK {@signed_in().name}\n")
    }
    :offer(offer) => {
      @signed_in().publish(offer, tokens)
      send_now(edit connection, "OK {offer.extremes.show(offer.kind.unit)}\n")
    }
    :withdraw(owner, id) => {
      @signed_in().withdraw(owner, id, tokens)
      send_now(edit connection, "OK\n")
    }
    :list_offers(owner) => {
      ids = database.state().ids_of(owner)
      send_now(edit connection, "OK {ids.size}\n")
      for chunk in ids.chunks(1_000) { send_now(edit connection, "{chunk.join("\n")}\n") }
    }
    :need(id, need, best) => {
      if @place is none { @place = Buyers.admit() else turn_away(connection.socket) }
      @feed.subscribe(id, need, database.state(), best)
      send_now(edit connection, "OK\n")
    }
    :cancel(id) => {
      @feed.cancel(id)
      if @feed.is_empty() { @place = none }
      send_now(edit connection, "OK\n")
    }
    :ping => send_now(edit connection, "OK\n")
  }
}

// The listener keeps a closing connection's slot while its client seems to be sending. So this
// drops the needs that a buyer has sent ahead, or a run of such buyers would keep suppliers out.
fn turn_away(socket: net.Conn) -> never {
  var left = feed.max_needs * max_line_size, unread = List<u8>()
  while Net.read_some(socket, edit unread, left) is :ok(count) and count > 0 {
    left -= count
    unread.clear()
  }

  fail listener.EndReason.full
}

fn Session.signed_in(self) -> read Supplier { @supplier else fail Rejection.denied }

// The listener calls this whenever a connection ends, unless handle_connection returned normally.
pub fn send_goodbye(socket: net.Conn, reason: listener.EndReason) {
  match reason {
    :full => _ = Net.write(socket, "BYE full\n")
    :idle => _ = Net.write(socket, "BYE idle\n")
    :draining => _ = Net.write(socket, "BYE shutdown\n")
    :too_long => _ = Net.write(socket, "BYE too-long\n")
    :stopped(_) | :closed | :aborted => {}
  }
}
