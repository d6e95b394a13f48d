// Signs a supplier in, and makes its changes to the catalog in its name.
import net
import server/auth
import server/auth_throttle
import server/config { Tokens }
import server/rules
import server/saved_state
import ./catalog { Catalog, database }
import ./parts { Name, Offer }
import ./rejection { Rejection }

// The store's proof of who is calling can't be kept, so the token is checked again for each change.
pub type Supplier { pub readonly name: Name, token: Text }

pub fn sign_in(socket: net.Conn, token: Str, tokens: Tokens) -> Supplier {
  name = match auth_throttle.verify_token_text(socket, token, tokens) {
    :valid(owner) => Name.of(owner) else panic("main has checked the suppliers' names")
    :invalid => fail Rejection.token
    :try_later => fail Rejection.later
  }

  Supplier { name, token }
}

pub fn Supplier.publish(self, offer: Offer, tokens: Tokens) {
  claim if succeeds {
    saved_state.Database.change returned _ and Catalog.publish(offer: offer) returned _
  }

  database.change(@actor(tokens), (catalog, tx) => {
    check_owner(tx, offer.supplier)
    catalog.publish(offer)
  })
}

pub fn Supplier.withdraw(self, owner: Name, id: Name, tokens: Tokens) {
  claim if succeeds {
    saved_state.Database.change returned _ and Catalog.withdraw(supplier: owner, id: id) returned _
  }

  database.change(@actor(tokens), (catalog, tx) => {
    check_owner(tx, owner)
    catalog.withdraw(owner, id)
  })
}

// This needs no throttle, since the token has already passed `sign_in`.
fn Supplier.actor(self, tokens: Tokens) -> rules.Actor<Text> {
  verified = auth.verify_token_text(@token, tokens) else fail Rejection.token
  rules.verified_user(verified.with_stamp(""))
}

fn check_owner(tx: saved_state.Tx, owner: Name) {
  if tx.user_id != owner { fail Rejection.denied }
}
