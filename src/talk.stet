// Handles one connection. A write gets its reply only once it's safely on disk.
import error
import net
import server/config
import server/listener { Connection }
import server/saved_state
import ./announcement { announce }
import ./buyers { Buyers, Place }
import ./catalog { Catalog, database }
import ./feed { Feed }
import ./news { News }
import ./notices
import ./output { Output, send_now }
import ./pacing { Mark, Rest }
import ./protocol
import ./rejection { Rejection }
import ./supplier { Supplier, sign_in }

const max_line_size = 1_024

pub const options: listener.Options = listener.Options {
  request_read_timeout: 30s,
  shutdown_timeout: 4s,
  queues_new_callers: false,  // A search may last for hours, so nobody can wait for one to end.
  files_per_connection: 0,
  memory_per_connection: 1 << 20,  // As many full shortlists as it may have take about 1,000 KB.
}

type Session { supplier: Supplier? = none, feed: Feed = Feed(), place: Place? = none, rest: Rest }
  // A connection has a buyer's place for just as long as it holds a need.
  claim (@place is none) == @feed.is_empty()

pub fn handle_connection(edit connection: Connection, tokens: config.Tokens) {
  // No request is answered until the notices have been brought up to date since it was read.
  claim before Session.respond {
    after Session.wait_for_input returned _ { Session.catch_up_with_store returned _ }
  }

  // Nothing that's sent is left waiting for a later search or save.
  claim never uses Connection.send except [send_now]

  // Every notice comes from a step whose claims say what it may be.
  claim never uses announce except [Feed.catch_up, Feed.search]
  claim never uses notices.line except [Output.add]

  var session = Session { rest: Rest(Clock.monotonic()) }
  loop {
    line = match session.wait_for_input(edit connection) {
      :request(line) => line
      :blank_line | :no_line_yet => {
        session.catch_up_with_news(edit connection)
        continue
      }
    }

    // So a buyer who gets a reply has heard of every withdrawal that was confirmed before it asked.
    session.catch_up_with_store(edit connection)
    session.respond(edit connection, line, tokens) catch e {
      match e {
        listener.EndReason(reason) => fail reason
        Rejection(reason) => {
          send_now(edit connection, "{reason.reply()}\n")
          if reason.ends_connection() { return }
        }
        error.Error(failure) => {
          Log.line("can't save a change: {failure}")
          return send_now(edit connection, "ERR down\n")
        }
      }
    }

    session.catch_up_with_store(edit connection)
  }
}

// Around a request, a buyer catches up with every change that has been saved.
fn Session.catch_up_with_store(edit self, edit connection: Connection) fails listener.EndReason {
  claim if succeeds {
    any saved_state.Database<Catalog>.state returned state {
      any Feed.catch_up(latest: latest) returned _ { identical(latest, state) }
    }
  }

  @push_notices(edit connection, database.state())
}

// Between requests, a buyer keeps in step with the editions.
fn Session.catch_up_with_news(edit self, edit connection: Connection) fails listener.EndReason {
  edition = News.latest()
  @feed.pass_over(edition)
  @push_notices(edit connection, edition.catalog)
}

// Tells the buyer what has changed up to that version, and then what one call of `search` finds.
fn Session.push_notices(edit self, edit connection: Connection, latest: Frozen<Catalog>)
    fails listener.EndReason {
  claim if succeeds {
    any Feed.catch_up(latest: reached) returned _ { identical(reached, latest) }
  }

  var pushed = Output()
  {
    @feed.catch_up(latest, told => pushed.add(edit connection, told))
    @search(edit connection, edit pushed)
  } catch pacing.Interrupted(_) {
    fail listener.EndReason.aborted
  }

  pushed.flush(edit connection)
}

// Gives the searches a turn, and then a rest. During a rest, it only starts the new needs.
fn Session.search(edit self, edit connection: Connection, edit pushed: Output) {
  start = mark(pushed)
  is_resting = @rest.time_left(start.time, has_requests: connection.buffered_size() > 0) > 0s
  is_turn = not is_resting and @feed.is_searching()
  @feed.search(told => pushed.add(edit connection, told), is_brief: is_resting)
  if is_turn { @rest.begin(start, mark(pushed)) }
}

fn mark(pushed: Output) -> Mark {
  Mark { time: Clock.monotonic(), revision: database.state().revision, waited: pushed.waited }
}

// A wait ends with no line if the buyer may have notices to get.
type Input = request(List<u8>) | blank_line | no_line_yet

fn Session.wait_for_input(self, edit connection: Connection) -> Input {
  line = @read_line(edit connection) else return :no_line_yet
  if protocol.is_blank(line) { :blank_line } else { :request(line) }
}

// Returns none if there's a new edition first, or a search that's due a turn.
fn Session.read_line(self, edit connection: Connection) -> List<u8>? {
  connection.mark_idle()  // A shutdown doesn't wait for a connection that is between requests.
  if @feed.is_empty() {
    connection.idle_timeout = options.idle_timeout
    return connection.read_line(max_line_size)
  }

  connection.idle_timeout = forever  // A buyer may only listen. TCP keepalive drops a dead one.
  (revision, is_searching) = (@feed.revision(), @feed.is_searching())
  rest = @rest.time_left(Clock.monotonic(), has_requests: false)
  if is_searching and rest > 0s {
    _ = connection.wait_for_input_or(news.published, rest, () => news.is_after(revision))
  }

  connection.read_line_or(
    max_line_size,
    news.published,
    () => is_searching or news.is_after(revision),
  )
}

fn Session.respond(edit self, edit connection: Connection, line: [u8], tokens: config.Tokens) {
  // A change is confirmed only once it has been saved.
  claim before Connection.send {
    every protocol.parse returned request {
      match request {
        :offer(offer) => Supplier.publish(offer: offer) returned _
        :withdraw(owner, id) => Supplier.withdraw(owner: owner, id: id) returned _
        else => true
      }
    }
  }

  match protocol.parse(line, @supplier?.name) {
    :sign_in(token) => {
      @supplier = sign_in(connection.socket, token, tokens)
      send_now(edit connection, "OK {@signed_in().name}\n")
    }
    :offer(offer) => {
      @signed_in().publish(offer, tokens)
      send_now(edit connection, "OK {offer.extremes.show(offer.kind.unit)}\n")
    }
    :withdraw(owner, id) => {
      @signed_in().withdraw(owner, id, tokens)
      send_now(edit connection, "OK\n")
    }
    :list_offers(owner) => {
      ids = database.state().ids_of(owner)
      send_now(edit connection, "OK {ids.size}\n")
      for chunk in ids.chunks(1_000) { send_now(edit connection, "{chunk.join("\n")}\n") }
    }
    :need(id, need, best) => {
      if @place is none { @place = Buyers.admit() else turn_away(connection.socket) }
      @feed.subscribe(id, need, database.state(), best)
      send_now(edit connection, "OK\n")
    }
    :cancel(id) => {
      @feed.cancel(id)
      if @feed.is_empty() { @place = none }
      send_now(edit connection, "OK\n")
    }
    :ping => send_now(edit connection, "OK\n")
  }
}

// The listener keeps a closing connection's slot while its client seems to be sending. So this
// drops the needs that a buyer has sent ahead, or a run of such buyers would keep suppliers out.
fn turn_away(socket: net.Conn) -> never {
  var left = feed.max_needs * max_line_size, unread = List<u8>()
  while Net.read_some(socket, edit unread, left) is :ok(count) and count > 0 {
    left -= count
    unread.clear()
  }

  fail listener.EndReason.full
}

fn Session.signed_in(self) -> read Supplier { @supplier else fail Rejection.denied }

// The listener calls this whenever a connection ends, unless handle_connection returned normally.
pub fn send_goodbye(socket: net.Conn, reason: listener.EndReason) {
  match reason {
    :full => _ = Net.write(socket, "BYE full\n")
    :idle => _ = Net.write(socket, "BYE idle\n")
    :draining => _ = Net.write(socket, "BYE shutdown\n")
    :too_long => _ = Net.write(socket, "BYE too-long\n")
    :stopped(_) | :closed | :aborted => {}
  }
}
