# Substitute Parts Wire

This is a broker for resistors and capacitors that have run short. Suppliers publish their offers in whatever notation they use. A buyer says what range of values, sizes, voltage and quantity it needs, and hears of every part that would do the job. It can also ask for pairs of parts, or for just the cheapest few matches. Offers are saved on disk, and a need lasts as long as its connection.

## Running it
Build the broker, and start it with one supplier:

    stet build
    SUPPLIERS=acme:acme-0123456789abcdef tmp/main --listen 127.0.0.1:7000 --data data

Then connect from two other terminals, one for the supplier and one for the buyer. Any TCP client will do:

    nc 127.0.0.1 7000

Type what follows each `>`, and you'll get what follows each `<`. The later examples go on from this one. A connection with no needs is closed after a minute of silence, so if you pause, connect and sign in again.

    supplier> SUPPLIER acme-0123456789abcdef
    supplier< OK acme
    supplier> OFFER a resistor 2k2 tol=1% size=0603 volts=75 pack=5000 stock=20000
    supplier< OK 2.178k..2.222k
    supplier> OFFER b resistor 2,500 tol=F size=1608M volts=75V pack=1000 stock=9000
    supplier< OK 2.475k..2.525k
       buyer> NEED r12 resistor 4k6..4k8 size=0402,0603 volts=50 qty=1200 pairs=yes
       buyer< OK
       buyer< MATCH r12 acme/a+acme/b series worst=4.653k..4.747k value=2.2k,2.5k size=0603,0603 buy=5000,2000
       buyer< READY r12
    supplier> OFFER c resistor 4700R tol=0.5% size=0402 volts=50 pack=500 stock=1500
    supplier< OK 4.6765k..4.7235k
       buyer< MATCH r12 acme/c single worst=4.6765k..4.7235k value=4.7k size=0402 buy=1500
    supplier> WITHDRAW a
    supplier< OK
       buyer< GONE r12 acme/a+acme/b

For real use, `SUPPLIERS` is a list of `name:token` pairs with commas between them. Make each token from 16 random bytes, since nothing limits guesses from a private network or through a proxy. Connections aren't encrypted, so keep the broker on a private network or behind a TLS proxy. Some connections are kept for suppliers, but clients without needs can still fill the broker on purpose, and a supplier mustn't share a public address with many buyers. NOTES.md has those rules, and the other fine points.

## The protocol
A request is a line of UTF-8, of up to 1,024 bytes. Its `label=value` words can be in any order, and only `price`, `min`, `pairs` and `best` may be left out. A kind is `resistor` or `capacitor`. An id is 1 to 64 ASCII letters, digits, `-`, `_` or `.`. Replies come in order, so you can send ahead, as long as you keep reading. A line that's empty, or has only spaces and tabs, is skipped and gets no reply.

| Request | Reply |
|-|-|
| `SUPPLIER token` | `OK name`. The next three need this first |
| `OFFER id kind value tol= size= volts= pack= stock= price= min=` | `OK low..high`, once it's on disk. It replaces your offer with that id. `pack`, `stock` and `min` are in pieces |
| `WITHDRAW id` | `OK`, once it's on disk |
| `OFFERS` | `OK n`, and then n lines with your ids |
| `NEED id kind low..high size= volts= qty= pairs= best=` | `OK`. The range includes its ends, and each end needs its own prefix, so write `4.6k..4.8k` or `100R..470k`, and not `100..470k`. `size` is a list, and `pairs` is `yes` or `no` (the default). `best` asks for a shortlist of 1 to 20 matches |
| `CANCEL id` | `OK`, and nothing more about that need |
| `PING` | `OK`, after the `GONE` for every withdrawal that was confirmed before you sent it |

These can come between replies:

| Notice | Meaning |
|-|-|
| `MATCH need name wiring worst= value= size= buy= cost=` | The wiring is `single`, `series` or `parallel`, and no pair is sent if one of its parts would do alone. The name is `acme/a`, `acme/a+bolt/b`, or `acme/a*2` for two of the same part. `worst` is the extremes of the whole match. The next three have an item for each offer in the name, and `buy` is in pieces. `cost` is the total, and is left out unless every offer in the name has a price |
| `GONE need name` | That match is withdrawn |
| `OUTBID need name` | That match still stands, but is off your shortlist. You get no `GONE` for it, and it may return as a new `MATCH` |
| `READY need` | You've had every standing match, singles first. New ones follow as they're offered. With `best`, it means that your shortlist is right, and it comes again after each update |
| `BYE why` | The broker is closing the connection: `idle`, `too-long`, `full` or `shutdown` |

A rejected request changes nothing, and gets `ERR bad` and the part at fault, `ERR denied` (not signed in), `ERR missing` or `ERR exists` (about the id), or `ERR full` (over 100,000 offers for a supplier, or 1,000 needs on a connection). The connection is closed after `ERR unknown` (not a command), `ERR token`, `ERR later` (too many wrong tokens from a public address) and `ERR down` (the change may not have been saved, and it's safe to send it again).

| Notation | These are the same |
|-|-|
| Resistance | `4700` `4,700` `4700R` `4k7` `4.7k` `4.7kohm` `4.7kΩ`; `0.47` `R47` `470m`; `1M5` `1.5meg` |
| Capacitance | `100n` `100nF` `0.1uF` `.1µF` `u1` `100000pF` |
| Voltage | `6.3` `6.3V` `6V3` `6300mV` |
| Tolerance | `5%` `±5%` `+/-5%` `J`; `+80%/-20%` `Z`. It can also be an amount, such as `0.25pF` |
| Size | `0603` `1608M`. The sizes are 01005, 0201, 0402, 0603, 0805, 1206, 1210, 1812, 2010, 2220 and 2512 |

### Prices
A broker has one currency, which the operator chooses, and no line names it.

`price=0.01,1000:0.004,5000:0.002` is the price of one piece, and then up to ten quantity breaks. A price is digits, perhaps with a point and one to six decimals. It's above zero and at most 1,000,000. A break's pieces are digits, from 2 to 10^12, and more than the previous break's. Prices needn't fall.

Every piece costs the price of the last break that `buy` reaches, or else the first price. Two of the same part are one purchase. You're quoted the cheapest whole packs that cover your need, meet the offer's minimum and are in stock, even if fewer would do, and of equal costs the fewest. From an offer with no price, you're quoted the fewest. A cost is exact, with two decimals or as many more as it takes.

### Minimum orders
`min=450` means that the supplier won't sell fewer than 450 pieces from that offer. It's digits, from 1 to 10^12, and needn't be whole packs. Leaving it out is the same as `min=1`.

If you need fewer, you still get the match, with `buy` raised to whole packs that meet the minimum, and `cost` goes by what's bought. Each half of a pair has its own offer's minimum, and two of the same part meet theirs together. An offer whose whole packs in stock don't reach its minimum is accepted, but matches nothing.

    supplier> OFFER f resistor 1k tol=1% size=0603 volts=50 pack=100 stock=5000 price=0.01 min=450
    supplier< OK 990R..1.01k
       buyer> NEED r9 resistor 980R..1k02 size=0603 volts=25 qty=250
       buyer< OK
       buyer< MATCH r9 acme/f single worst=990R..1.01k value=1k size=0603 buy=500 cost=5.00
       buyer< READY r9

### Shortlists
With `best=3`, you hold just the three best matches, or all if there are fewer:

1. Lower cost comes first. Matches without a cost come last, and tie.
2. Then singles come before pairs.
3. Then the match whose newer offer is older, and then the one whose other offer is older. Two of the same part count that offer twice, and a replaced offer is new.

No match is sent until the search has ended, but a `GONE` doesn't wait for it. An update is its `OUTBID`s, then its `MATCH`es, each in rank order, and then `READY`. Matches that stay aren't sent again. Several changes may share an update, and one that leaves the list as it was sends nothing.

    supplier> OFFER d capacitor 100n tol=10% size=0603 volts=50 pack=100 stock=900 price=0.02
    supplier< OK 90nF..110nF
       buyer> NEED c7 capacitor 80n..120n size=0603 volts=25 qty=100 best=1
       buyer< OK
       buyer< MATCH c7 acme/d single worst=90nF..110nF value=100nF size=0603 buy=100 cost=2.00
       buyer< READY c7
    supplier> OFFER e capacitor 0.1uF tol=K size=0603 volts=50 pack=100 stock=900 price=0.02,200:0.009
    supplier< OK 90nF..110nF
       buyer< OUTBID c7 acme/d
       buyer< MATCH c7 acme/e single worst=90nF..110nF value=100nF size=0603 buy=200 cost=1.80
       buyer< READY c7

## How long you wait
The times here are for 100,000 offers, on a quiet machine with 4 cores. The broker uses one.

A buyer with 24 needs and room for pairs gets its `GONE`s and replies within about a second, even while a supplier sends its whole list again, which we call a refresh. Its shortlists, or its `READY`s if there's little to send, take 1 to 6 s. A supplier takes less than twice as long as it would alone, among 1,000 buyers who have no use for its parts, or beside a few who are searching.

Heavier loads can still keep a buyer waiting:
- **A need without `best` can have millions of pairs,** which come at 20,000 to 400,000 a second. Among 1% resistors, those 24 needs have over 200 million, so their `READY`s would take ten minutes or more. If offers change faster than their pairs can be sent, or one need loses over 100,000 pairs between its turns at searching, `READY` doesn't come until that lets up. A reply also waits for the `GONE` of every pair that you held and has been withdrawn. Use `best` to avoid this.
- **Hundreds of needs with room for pairs are slow while offers of their kind and sizes keep changing.** With 300 shortlists, or 1,000 needs without `best`, the `READY`s took up to a minute and a half, and later updates lag too. After a refresh, `GONE`s and replies can be 60 ms late for each need without `best` that has had a pair, which is a minute for 1,000 of them.
- **Shortlists are slow among many distinct values, if the cheap parts are too loose to pair.** It took 25 s to find 24 of those, and a minute during a refresh.
- **A reply or a `GONE` waits for a turn or two of your own search.** That's usually milliseconds, but a turn that makes up for a busy supplier can take a second for each 100,000 offers, and more than that in a catalog of millions. Among 100 buyers who were searching at once, a reply took 4 s.

They can keep a supplier waiting too:
- **Many buyers may have a use for some of its parts.** Among 1,000 who each wanted one of its values, a list took 4 times as long, and a refresh 9 times, though the buyers heard promptly. Among 1,000 with room for pairs it was 6 and 11 times, and a shortlist was up to 24 s late.
- **A flood of `GONE`s to a buyer comes first.** While it lasts, every supplier on one connection is held to about 700 changes a second.
- **Many buyers may search at once.** About 100 of them made a list take 7 times as long.

## What's proved, and what's only tested
It's proved that a match stays inside your range at both extremes of its tolerance, and that you're quoted whole packs that cover your need, at their exact cost. It's proved that an accepted value is read as what it means, and that the broker works out a `GONE` for just the matches that used a withdrawn offer. It's only tested that each word of your request reaches the right field, that each line is written correctly and sent once, and that a confirmed offer survives a crash. Nothing is proved about how long you wait.

The proofs don't rule out a panic, and they trust the store's library on what a table holds, on when a change is on disk, and that every change goes through its rules.

### Proved
**Matches.** These hold once a need and its offers have been read into numbers.
- A match is inside your range wherever each part is within its tolerance. Its `worst` takes in the whole tolerance, and less than a nano-ohm or an attofarad more.
- Each part is of your kind and one of your sizes, and is rated for the whole voltage. You get pairs only if you have room.
- Each quantity is whole packs that cover your need, are in stock and meet the offer's minimum. No other such packs cost less, or the same for fewer, and without a price it's the fewest. An offer with no minimum is quoted by its packs, stock and prices alone.
- A match has a cost just when all of its offers have prices, and that's exactly what its packs cost.
- Whatever meets those rules is a match, except a pair in which one part would do alone. Needing fewer pieces never loses you a match, or makes it cost more.

**Notations.** These are about one word at a time.
- An accepted value, voltage, price or end of a range is read as exactly what it means, so two spellings of it give the same number. A size's two codes name the same size.
- A value that can be held is accepted in the forms `4.7k` and `4k7`, with `m`, `k`, `M` or `G` for ohms, `p`, `n`, `u` or `m` for farads, and `m` or `k` for volts.
- A value is refused if its letters are `MOHM` or `MOHMS` on a resistor, or `mf`, `MF`, `f` or none at all on a capacitor, though a range may start at a bare zero. A range is refused if its high end's prefix would change its bare low end.
- A tolerance is read as written if each side is a percentage with up to four decimals, or an accepted value that starts with a digit and has a prefix or a unit.

**What a buyer is told.** Each change makes a new version of the catalog, and a buyer may be some versions behind. These hold for each step in which it catches up, searches or passes over changes.
- When an offer is withdrawn or replaced, you get a `GONE` for every match that you hold and that used it, and for no other. Changes are only passed over if they touch none of the matches that you hold.
- Every `MATCH` is a real match in the version that you've reached. Once the search has nothing left to do, a need without `best` has been sent them all.
- At each `READY`, a shortlist is exactly the best matches in that version. An update has a `MATCH` for just what joins the list, and before those an `OUTBID` for just what leaves it and still stands.
- A reply comes only after the `GONE`s for every change that was saved before the request was read, and it isn't held back for your later requests.

**Suppliers.**
- A change adds or removes only the offers of the supplier in whose name it's made, and removes only the one that it names. Its `OK` is sent only after the store has reported a successful save.
- Buyers' places are all but an eighth of the room for connections. A connection has one for just as long as it holds a need, and is refused one only if none is free.

### Only tested
- Requests are split into the right fields, and every other notation is accepted or refused as it should be. That includes tolerances such as `J`, quantity breaks, and the numbers of pieces.
- The steps above add up. Each line is right and is sent once, in order, and every search ends with its `READY`. These are compared with a slow model that tries every pair, and with a plain list while suppliers race and the power fails.
- Confirmed changes survive a crash. A token signs in the right supplier, and isn't sent back, logged or saved. The library's limit on wrong tokens isn't tested here.
- A buyer's place is freed when it's given up, and a supplier gets in however buyers come and go. A buyer who stops reading holds up nobody, and blank lines change nothing.
- Searches take short turns and leave time for suppliers, and a buyer with no use for a part doesn't read its changes.
- The built broker copes with 100,000 offers, 1,000 needs and as many buyers as it has room for. Scripts time the usual loads under "How long you wait", with limits that leave room for noise, so the one in slow/ lets a supplier take three times as long. The heavier loads were measured by hand, or worked out from smaller ones.

### Running the checks

    stet prove --thorough
    stet test --thorough --scripts

The scripts in slow/ need a quiet machine, and run in an empty folder. After `stet build`, this runs one from the project's top:

    project=$PWD
    (cd $(mktemp -d) && PROGRAM=$project/tmp/main PORT=7100 stet run $project/slow/supplier_waits.stet)
