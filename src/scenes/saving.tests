// What survives a crash, a power failure or a bad disk.
import server/scenarios { power_loss, set_disk_fault, start, write_bytes }
import ../main { details_of_4k7, need_line, offer_line, publish, send, sign_in, with_server }

with scenarios

test "confirmed offers and withdrawals survive a power failure" {
  with_server(() => {
    for id in ["a", "b"] { publish("acme", id, "4k7") }
    expect send("acme", "WITHDRAW a") == "OK"

    power_loss()
    start([])
    sign_in("after", "acme")
    expect send("after", "OFFERS") == "OK 1\nb"
  })
}

// This runs many times, with a crash, a power loss or a bad disk at each write and sync in turn.
test "whatever fails, an offer is replaced whole or not at all, and a confirmed one is kept" {
  with_server(() => {
    publish("acme", "a", "1k")
    reply = simulate(() => send("acme", offer_line("a", "4k7")))

    // If the connection was reset, the save may still be going on. A later one ends after it.
    sign_in("later", "bolt")
    publish("later", "out-of-range", "2M")

    heard = send("buyer", need_line("n", "0..1M"))
    old_details = "single worst=990R..1.01k value=1k size=0603 buy=10000"
    was_saved = heard == "OK\nMATCH n acme/a {details_of_4k7}\nREADY n"
    was_dropped = heard == "OK\nMATCH n acme/a {old_details}\nREADY n"
    expect was_saved or (was_dropped and not reply.starts_with("OK"))
  })
}

// Sending an offer again changes nothing, so there's no save of its own to wait for.
test "a repeated offer isn't confirmed until the first one is on disk" {
  with_server(() => {
    sign_in("acme-2", "acme")
    set_disk_fault(:slow(2s))
    for who in ["acme", "acme-2"] {
      expect write_bytes(who, "{offer_line("a", "4k7")}\n", 500ms).bytes() == ""
    }

    expect write_bytes("acme-2", "", 10s).bytes() == "OK 4.653k..4.747k\n"
  })
}

test "whatever fails, an offer that's sent again and confirmed survives a power failure" {
  with_server(() => {
    _ = simulate(() => send("acme", offer_line("a", "4k7")))
    sign_in("again", "acme")
    publish("again", "a", "4k7")

    power_loss()
    start([])
    sign_in("after", "acme")
    expect send("after", "OFFERS") == "OK 1\na"
  })
}

test "whatever fails, a confirmed withdrawal is kept, and takes no other offer with it" {
  with_server(() => {
    for id in ["a", "b"] { publish("acme", id, "4k7") }
    reply = simulate(() => send("acme", "WITHDRAW a"))

    sign_in("after", "acme")
    listed = send("after", "OFFERS")
    expect listed == "OK 1\nb" or (listed == "OK 2\na\nb" and reply != "OK")
  })
}

test "an offer that can't be saved isn't confirmed or matched, and closes only its own connection" {
  with_server(() => {
    expect send("buyer", need_line("n", "4k6..4k8")) == "OK\nREADY n"
    set_disk_fault(:full)
    reply = write_bytes("acme", "{offer_line("a", "4k7")}\nPING\n", 10s)
    expect reply.bytes() == "ERR down\n"
    expect reply.is_closed()
    expect send("buyer", "PING") == "OK"

    set_disk_fault(:ok)
    sign_in("after", "acme")
    expect send("after", "OFFERS") == "OK 0"
  })
}
