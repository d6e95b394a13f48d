// The room that's kept for suppliers, however many buyers there are.
import tasks
import server/listener
import server/scenarios { close, wait, write_bytes }
import ../main { details_of_4k7, need_line, publish, receive, send, sign_in, with_limits }
import ../talk

with scenarios

type RoomSize = Int where 1 <= it <= 18
type Crowd = Int where 1 <= it <= 20
type Ending = hangs_up | unknown_command | wrong_token | long_line

// A `u8` picks one of the buyers.
type Visit =
  | arrive(Crowd)
  | arrive_signed_in
  | send_bad_need
  | add_need(u8)
  | cancel_need(u8)
  | end(u8, Ending)

type Visits = List<Visit> where it.size <= 12

data Subscriber { name: Text, needs: List<Text> = ["n"] }

// The buyers who should have been let in.
type Audience { places: Int, buyers: List<Subscriber> = [], names_used: Int = 0 }

fn Audience.new_name(edit self) -> Text {
  @names_used += 1
  "n{@names_used}"
}

// They all send their first need at once, and as many are let in as there are places left.
fn Audience.arrive(edit self, names: [Text]) {
  line = need_line("n", "4k6..4k8") + "\n"
  expected = min(@buyers.size + names.size, @places)
  for at, reply in tasks.map(names, name => write_bytes(name, line, 10s)) {
    expect reply.bytes() == if reply.is_closed() { "BYE full\n" } else { "OK\nREADY n\n" }
    if not reply.is_closed() { @buyers.push(Subscriber { name: names[at] }) }
  }

  expect @buyers.size == expected
}

fn Audience.visit(edit self, visit: Visit) {
  name = @new_name()
  match visit {
    :arrive(count) => @arrive(List.filled_by(count, i => "{name}-{i}"))
    :arrive_signed_in => {
      sign_in(name, "bolt")
      @arrive([name])
    }
    :send_bad_need => {
      expect send(name, need_line("n", "4k8..4k6")) == "ERR bad range"
      close(name)
    }
    :add_need(_) | :cancel_need(_) | :end(_, _) if @buyers.is_empty() => {}
    :add_need(who) => {
      edit buyer = @buyers[who % @buyers.size]
      expect send(buyer.name, need_line(name, "4k6..4k8")) == "OK\nREADY {name}"
      buyer.needs.push(name)
    }
    :cancel_need(who) => @cancel_need(who % @buyers.size)
    :end(who, ending) => ending.end(@buyers.remove(who % @buyers.size).name)
  }
}

fn Audience.cancel_need(edit self, at: Int) {
  name = copy @buyers[at].name
  expect send(name, "CANCEL {@buyers[at].needs.remove(0)}") == "OK"
  if not @buyers[at].needs.is_empty() { return }

  // Its place is free while it's still connected, so it needs another to be a buyer again.
  _ = @buyers.remove(at)
  @arrive([@new_name()])
  @arrive([name])
}

fn Ending.end(self, name: Str) {
  match self {
    :hangs_up => close(name)
    :unknown_command => expect send(name, "HELLO") == "ERR unknown"
    :wrong_token => expect send(name, "SUPPLIER guess") == "ERR token"
    :long_line => expect send(name, "x".repeat(2_000)) == "BYE too-long"
  }

  wait(100ms)
}

// A supplier gets in, and every buyer hears of its offer and of its withdrawal.
fn Audience.supply(edit self) {
  name = @new_name()
  sign_in(name, "acme")
  publish(name, "a", "4k7")
  expect send(name, "WITHDRAW a") == "OK"
  close(name)
  _ = tasks.map(@buyers, buyer => {
    found = buyer.needs.map(id => "MATCH {id} acme/a {details_of_4k7}")
    gone = buyer.needs.map(id => "GONE {id} acme/a")
    expect receive(buyer.name).lines().sorted().join("\n") == (found + gone).sorted().join("\n")
  })

  wait(100ms)
}

test "however buyers come and go, they get all but an eighth of the room, and a supplier gets in" (
  room: RoomSize,
  visits: Visits,
) {
  with_limits(listener.Options { ..talk.options, max_connections: room }, () => {
    var audience = Audience { places: room * 7 / 8 }
    for visit in [:arrive(20)] + visits + [:arrive(20)] {
      audience.visit(visit)
      audience.supply()
    }
  })
}
