// The whole broker against a plain list of offers.
import tasks
import server/scenarios { close, power_loss, start }
import ../main { Buyer, need_line, offer_line, send, sign_in, with_server }

with scenarios

type Who = acme | bolt
type Id = a | b
type Change = offer_half(Id) | offer_whole(Id) | withdraw(Id)
type Round = at_once(acme: Change, bolt: Change) | power_failure
type Rounds = List<Round> where it.size <= 10

// Two halves make a pair, and a whole one does alone.
data Listed { who: Who, id: Id, is_half: Bool }

fn Change.line(self) -> Text {
  match self {
    :offer_half(id) => offer_line(id.name, "2350")
    :offer_whole(id) => offer_line(id.name, "4k7")
    :withdraw(id) => "WITHDRAW {id.name}"
  }
}

// Makes the change in the list, and returns the reply that it should get.
fn Change.apply(self, who: Who, edit listed: List<Listed>) -> Text {
  :offer_half(id) | :offer_whole(id) | :withdraw(id) = self
  was_listed = listed.any(offer => offer.who == who and offer.id == id)
  listed.retain(offer => offer.who != who or offer.id != id)
  if self is :withdraw(_) {
    return if was_listed { "OK" } else { "ERR missing" }
  }

  listed.push(Listed { who, id, is_half: self is :offer_half(_) })
  if self is :offer_half(_) { "OK 2.3265k..2.3735k" } else { "OK 4.653k..4.747k" }
}

// Either offer of a pair may be the older, so its two names are sorted.
fn sorted_name(name: Str) -> Text { name.split('+').list().sorted().join("+") }

fn match_names(listed: [Listed]) -> List<Text> {
  var names = List<Text>()
  for at, offer in listed {
    name = "{offer.who.name}/{offer.id.name}"
    names.push(if offer.is_half { "{name}*2" } else { name })
    for other in listed[..at].filter(other => other.is_half and offer.is_half) {
      names.push(sorted_name("{name}+{other.who.name}/{other.id.name}"))
    }
  }

  names.sorted()
}

test "a buyer holds the matches of a plain list, while suppliers race and the power fails" (
  rounds: Rounds,
) {
  with_server(() => {
    subscribe = need_line("n", "4k6..4k8", "pairs=yes")
    var listed = List<Listed>(), buyer = Buyer(["n"])
    buyer.hear(send("buyer", subscribe))
    for round in rounds {
      match round {
        :at_once(acme, bolt) => {
          replies = tasks.all(() => send("acme", acme.line()), () => send("bolt", bolt.line()))
          expect replies == (acme.apply(:acme, edit listed), bolt.apply(:bolt, edit listed))
          buyer.hear(send("buyer", "PING"))
        }
        :power_failure => {
          power_loss()
          start([])
          for name in ["acme", "bolt", "buyer"] { close(name) }
          for name in ["acme", "bolt"] { sign_in(name, name) }
          buyer = Buyer(["n"])
          buyer.hear(send("buyer", subscribe))
        }
      }

      expect buyer.matches("n").map(name => sorted_name(name)).sorted() == match_names(listed)
    }
  })
}
