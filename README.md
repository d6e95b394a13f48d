# Substitute Parts Wire

A broker for scarce resistors and capacitors. Suppliers publish offers in whatever notation they use. Buyers subscribe with a range, sizes, a voltage and a quantity, and hear of every part that would do the job, and of every pair if they have room for two, or of just the cheapest few. Offers are saved, with their prices and minimum orders. A need lasts as long as its connection.

## Running it

    stet build
    SUPPLIERS=acme:0123456789abcdef tmp/main --listen 127.0.0.1:7000 --data data

`SUPPLIERS` is a list of `name:token` pairs with commas between them. Make each token from 16 random bytes, since nothing limits guesses from a private network or through a proxy. The connection isn't encrypted, so keep it on a private network or behind a TLS proxy.

There's room for one connection for each 2 MB of memory (`STET_MEMORY`, or the machine's), or fewer if the process is short of file descriptors. An eighth of that room, rounded up, is kept from buyers, so with room for 47 there can be 41 buyers. A buyer is any connection that holds a need, signed in or not. A valid `NEED` that would make one too many gets `BYE full` in place of its reply. A buyer's place is free again once it cancels its last need or its connection ends. **Clients without needs can still fill the broker on purpose,** and a supplier then gets `BYE full`. That includes a refused buyer who goes on sending, for the few seconds that its connection takes to close.

**A supplier mustn't share a public address with many buyers,** as it would behind a proxy that isn't on a private network. Once three quarters of the room is taken, a public address that holds many connections is turned away, before the broker can know that the newcomer is a supplier.

## A session
Connect with any TCP client. `>` is what's sent, and `<` is what comes back.

    supplier> SUPPLIER 0123456789abcdef
    supplier< OK acme
    supplier> OFFER a resistor 2k2 tol=1% size=0603 volts=75 pack=5000 stock=20000
    supplier< OK 2.178k..2.222k
    supplier> OFFER b resistor 2,500 tol=F size=1608M volts=75V pack=1000 stock=9000
    supplier< OK 2.475k..2.525k
       buyer> NEED r12 resistor 4k6..4k8 size=0402,0603 volts=50 qty=1200 pairs=yes
       buyer< OK
       buyer< MATCH r12 acme/a+acme/b series worst=4.653k..4.747k value=2.2k,2.5k size=0603,0603 buy=5000,2000
       buyer< READY r12
    supplier> OFFER c resistor 4700R tol=0.5% size=0402 volts=50 pack=500 stock=1500
    supplier< OK 4.6765k..4.7235k
       buyer< MATCH r12 acme/c single worst=4.6765k..4.7235k value=4.7k size=0402 buy=1500
    supplier> WITHDRAW a
    supplier< OK
       buyer< GONE r12 acme/a+acme/b

## The protocol
A request is a line of UTF-8, of up to 1,024 bytes. Its `label=value` words can be in any order, and only `price`, `min`, `pairs` and `best` may be left out. A kind is `resistor` or `capacitor`. An id is 1 to 64 ASCII letters, digits, `-`, `_` or `.`. Replies come in order, so you can send ahead, as long as you keep reading. A line that's empty, or has only spaces and tabs, is skipped and gets no reply.

| Request | Reply |
|-|-|
| `SUPPLIER token` | `OK name`. The next three need this first |
| `OFFER id kind value tol= size= volts= pack= stock= price= min=` | `OK low..high`, once it's on disk. It replaces your offer with that id. `pack`, `stock` and `min` are in pieces |
| `WITHDRAW id` | `OK`, once it's on disk |
| `OFFERS` | `OK n`, and then n lines with your ids |
| `NEED id kind low..high size= volts= qty= pairs= best=` | `OK`. The range includes its ends, and each end needs its own prefix, as in `4.6k..4.8k`. If the high end has a prefix that scales it, the low end can't be a bare number other than zero, so write `100R..470k` and not `100..470k`. `size` is a list, and `pairs` is `yes` or `no` (the default). `best` asks for a shortlist of 1 to 20 matches |
| `CANCEL id` | `OK`, and nothing more about that need |
| `PING` | `OK`, after the `GONE` for every withdrawal that was confirmed before you sent it |

These can come between replies:

| Notice | Meaning |
|-|-|
| `MATCH need name wiring worst= value= size= buy= cost=` | The wiring is `single`, `series` or `parallel`. The name is `acme/a`, `acme/a+bolt/b`, or `acme/a*2` for two of the same part. `worst` is the extremes of the whole match. The next three have an item for each offer in the name, and `buy` is in pieces. `cost` is the total, and is left out unless every offer in the name has a price |
| `GONE need name` | That match is withdrawn |
| `OUTBID need name` | That match still stands, but is off your shortlist. You get no `GONE` for it, and it may return as a new `MATCH` |
| `READY need` | You've had every standing match, singles first. New ones follow as they're offered. With `best`, it means that your shortlist is right, and it comes again after each update |
| `BYE why` | The broker is closing the connection: `idle`, `too-long`, `full` or `shutdown` |

A rejected request changes nothing, and gets `ERR bad` and the part at fault, `ERR denied` (not signed in), `ERR missing` or `ERR exists` (about the id), or `ERR full` (over 100,000 offers for a supplier, or 1,000 needs on a connection). The connection is closed after `ERR unknown` (not a command), `ERR token`, `ERR later` (too many wrong tokens from a public address) and `ERR down` (the change may not have been saved, and it's safe to send it again).

| Notation | These are the same |
|-|-|
| Resistance | `4700` `4,700` `4700R` `4k7` `4.7k` `4.7kohm` `4.7kΩ`; `0.47` `R47` `470m`; `1M5` `1.5meg` |
| Capacitance | `100n` `100nF` `0.1uF` `.1µF` `u1` `100000pF` |
| Voltage | `6.3` `6.3V` `6V3` `6300mV` |
| Tolerance | `5%` `±5%` `+/-5%` `J`; `+80%/-20%` `Z`. It can also be an amount, such as `0.25pF` |
| Size | `0603` `1608M`. The sizes are 01005, 0201, 0402, 0603, 0805, 1206, 1210, 1812, 2010, 2220 and 2512 |

### Prices
A broker has one currency, which the operator chooses, and no line names it.

`price=0.01,1000:0.004,5000:0.002` is the price of one piece, and then up to ten quantity breaks. A price is digits, perhaps with a point and one to six decimals. It's above zero and at most 1,000,000. A break's pieces are digits, from 2 to 10^12, and more than the previous break's. Prices needn't fall.

Every piece costs the price of the last break that `buy` reaches, or else the first price. Two of the same part are one purchase. You're quoted the cheapest whole packs that cover your need, meet the offer's minimum and are in stock, even if fewer would do, and of equal costs the fewest. From an offer with no price, you're quoted the fewest. A cost is exact, with two decimals or as many more as it takes.

### Minimum orders
`min=500` means that the supplier won't sell fewer than 500 pieces from that offer. It's digits, from 1 to 10^12, and anything else gets `ERR bad min`. Leaving it out is the same as `min=1`, and so is an offer that was saved before there were minimums. Changing it replaces the offer, even if no quote would differ.

If you need fewer, you still get the match, with `buy` raised to whole packs that meet the minimum. `cost`, and so the match's place on a shortlist, go by what's bought. Each half of a pair has its own offer's minimum, and two of the same part meet theirs together. An offer whose whole packs in stock don't reach its minimum is accepted, but matches nothing.

    supplier> OFFER f resistor 4k7 tol=1% size=0603 volts=50 pack=100 stock=5000 price=0.01 min=450
    supplier< OK 4.653k..4.747k
       buyer> NEED r9 resistor 4k6..4k8 size=0603 volts=25 qty=250
       buyer< OK
       buyer< MATCH r9 acme/f single worst=4.653k..4.747k value=4.7k size=0603 buy=500 cost=5.00
       buyer< READY r9

### Shortlists
With `best=3`, you hold just the three best matches, or all if there are fewer:

1. Lower cost comes first. Matches without a cost come last, and tie.
2. Then singles come before pairs.
3. Then the match whose newer offer is older, and then the one whose other offer is older. Two of the same part count that offer twice, and a replaced offer is new.

No match is sent until the search has ended, but a `GONE` doesn't wait for it. An update is its `OUTBID`s, then its `MATCH`es, each in rank order, and then `READY`. Matches that stay aren't sent again. Several changes may share an update, and one that leaves the list as it was sends nothing.

A search takes turns with your commands and other needs. A turn goes through about 1,000 offers, and more to make up for changes since the last. With no room for pairs, the first turn finds all the singles. Losing a match from the list can start the search again. If the best offers go faster than turns can find them, the whole search is made in one turn, so you still get your list.

       buyer> NEED r7 resistor 4k6..4k8 size=0603 volts=25 qty=100 best=1
       buyer< OK
       buyer< MATCH r7 acme/d single worst=4.653k..4.747k value=4.7k size=0603 buy=100 cost=2.00
       buyer< READY r7
    supplier> OFFER e resistor 4k7 tol=1% size=0603 volts=50 pack=100 stock=900 price=0.02,200:0.009
    supplier< OK 4.653k..4.747k
       buyer< OUTBID r7 acme/d
       buyer< MATCH r7 acme/e single worst=4.653k..4.747k value=4.7k size=0603 buy=200 cost=1.80
       buyer< READY r7

## How long you wait
The times here are for 100,000 offers, on a quiet machine with 4 cores. The broker uses one.

A buyer with 24 needs and room for pairs gets its `GONE`s and replies within about a second, even while a supplier sends its whole list again. Its shortlists, or its `READY`s if there's little to send, take 1 to 6 s. A supplier takes less than twice as long as it would alone, among 1,000 buyers who have no use for its parts, or beside a few who are searching. For that, searches run at about two fifths of their speed while offers are changing, and among many buyers a notice may be held back for 100 ms.

**Heavier loads can still keep a buyer waiting:**
- **Millions of pairs, without `best`.** Every pair is a line, and they come at 20,000 to 400,000 a second. Those 24 needs have over 200 million pairs among 1% resistors, so their `READY`s would take ten minutes or more. If offers change faster than their pairs can be sent, or one need loses over 100,000 pairs between its turns, `READY` doesn't come until that lets up. A reply also waits for the `GONE` of every pair that you held and has been withdrawn. Use `best`.
- **Hundreds of needs with room for pairs, while offers of their kind and sizes keep changing.** Each need reads each change. With 300 shortlists, or 1,000 needs without `best`, the `READY`s took up to a minute and a half, and later updates lag too. After a whole refresh, `GONE`s and replies can be 60 ms late for each need without `best` that has had a pair, so a minute for 1,000 of them.
- **Shortlists among many distinct values, where the cheap parts are too loose to pair.** 24 of those took 25 s, and a minute during a refresh.
- **A reply or a `GONE` waits for a turn or two of your own search.** That's usually milliseconds, but a turn that makes up for a busy supplier can take a second for each 100,000 offers, and more than that in a catalog of millions. Buyers who search at once share the core, so among 100 of them a reply took 4 s.

**And a supplier:**
- **Many buyers who could use some of its parts.** Among 1,000 who each wanted one of its values, a list took 4 times as long, and a refresh 9 times. Those buyers still heard promptly. A buyer with room for pairs could use nearly any part of its kind and sizes. Among 1,000 of those it was 6 and 11 times, and a buyer's shortlist was up to 24 s late.
- **A buyer who's being sent a flood of `GONE`s.** They come first, so while they last, every supplier on one connection is held to about 700 changes a second.
- **About 100 buyers searching at once,** which made a list take 7 times as long.

## What's proved
The proofs take the store's library at its word, on what a table holds, on when a change is on disk, and that every change goes through the store's rules. They don't rule out a panic, and they don't say how soon anything is sent.

**Matches,** given a need and offers that have been read into numbers:
- A part or a pair that's matched is inside the buyer's range wherever each part is within its tolerance. The arithmetic is exact.
- Each part is of the buyer's kind and one of its sizes, and is rated for the whole voltage. A pair is only matched for a buyer with room.
- Each quantity is whole packs that cover the need, is in stock, and is never under its offer's minimum. Two of the same part have to cover the need twice, and meet the minimum once. From an offer with no price, it's the fewest such packs.
- From a priced offer, no other such packs cost less, or the same for fewer. A match has a cost just when all of its offers have prices, and it's exactly what its packs cost. Asking for more pieces never makes a match cost less.
- Whatever meets those rules counts as a match, except a pair in which one part would do alone. Needing fewer pieces never loses a buyer a match.
- An offer with no minimum is quoted by its packs, stock and prices alone.
- An offer's extremes, and a pair's `worst`, take in the whole tolerance, and less than a nano-ohm or an attofarad more.

**Notations,** for one word at a time. That each word then reaches the right field, and that the request as a whole is accepted, are only tested.
- A value, a voltage or the end of a range that's accepted is read as exactly what its digits, point and SI prefix mean. So two that mean the same, if both are accepted, give the same number. A value that the broker writes is exact too.
- A value that can be held is always accepted in the forms `4.7k` and `4k7`, with `m`, `k`, `M` or `G` for ohms, `p`, `n`, `u` or `m` for farads, and `m` or `k` for volts. That the other forms are accepted is only tested.
- A value, the end of a range or a tolerance's amount is never accepted if its letters are `MOHM` or `MOHMS` on a resistor, or `mf`, `MF`, `f` or none at all on a capacitor. A range may still start at a bare zero. That other ambiguous forms are refused is only tested.
- A range with a bare low end is only accepted if it would be the same with the high end's prefix on that end too. That the rest are accepted, such as `0..100n`, is only tested.
- Each price that's accepted is read as exactly what its digits mean. Which are accepted, and reading the breaks, are only tested.
- Each of a size's two codes names that size and no other, and they give the same length and width to within 0.2 mm.
- A tolerance such as `5%`, `±0.25pF` or `+80%/-20%` is read as written. That's proved where each side is a percentage with up to four decimals, or an accepted value that starts with a digit and has a prefix or a unit. It's then refused only if a part could be under a nano-ohm or an attofarad, or over 4 GΩ or 4 F. Other forms, such as `J`, are only tested.

**What a buyer is told.** Each change makes a new version of the catalog, and a buyer may be some versions behind. These rules are proved for each step in which it catches up, searches or passes over changes, and cover every `MATCH`, `GONE`, `OUTBID` and `READY` that the broker makes. That the steps add up, and that each line is then written just once, are only tested.
- When an offer is withdrawn or replaced, the buyer gets a `GONE` for every match that it holds and that used the offer, and for no other.
- When it passes over changes, the buyer holds just the matches that it held, and they all still stand.
- Every `MATCH` is a real match in the version of the catalog that the buyer has reached. When the search has nothing left to do, a need without `best` has been sent them all.
- At each `READY`, and whenever the search has nothing left to do, a shortlist is exactly the best matches in that version, by the three rules under Shortlists.
- An update has a `MATCH` for just what joins the shortlist, and an `OUTBID` for just what leaves it and still stands. Every `OUTBID` comes before any `MATCH`, and `READY` comes last, so the buyer never holds more than it asked for. A need without `best` gets no `OUTBID`.
- A reply comes only after the `GONE`s for every change that was saved before the request was read. New pairs and a shortlist's update may still be to come.

**Room for suppliers.** Buyers' places are the room less an eighth, rounded up. A place is given out only if one is free, and is refused only if none is. A connection has a place for just as long as it holds a need. Finding how much room there is, freeing a place that's given up, and that a supplier then does get in, are only tested.

**Sending ahead.** What the broker writes to a client goes out at once, even if that client has more requests waiting.

**Saved offers.** The first two are rules of the store. They're proved for every change in the program, and checked again at run time.
- A change adds or removes only the offers of the supplier in whose name it's made. Getting that name from the token is only tested.
- An offer is never edited in place, a new one has a new serial, and each change makes a later revision.
- A withdrawal removes the named offer and no other. A new offer replaces only the one with its supplier and id.
- `OK` is sent for an offer or a withdrawal only after the store has reported a successful save. That the change is then there after a crash is only tested.

## What's only tested
- Splitting a request into its words and fields, reading `pack`, `stock`, `min`, `qty`, `pairs` and `best`, and writing and sending each line. A slow model that tries every pair works out every word of each `MATCH`, including how its cost is written, from requests in mixed notations.
- That no `MATCH` or `GONE` is sent twice, that a replaced offer's `GONE` comes before its new `MATCH`, that without `best` `READY` comes once, after every standing match, and that a search ends. These use the same model.
- That a shortlist's lines are sent in rank order, that every update ends with `READY`, even one for a `GONE` alone, and that a change that leaves the list as it was sends nothing. These use that model too.
- That the steps above add up, in the running broker: it's compared with a plain list while suppliers race and the power fails, and a `PING` is sent while a buyer is behind.
- That confirmed changes, with their prices and minimums, survive a crash, and that a buyer who stops reading holds up nobody else.
- That blank lines change no session, and that no other line is skipped.
- That a supplier can sign in and withdraw while buyers arrive at once, cancel and disconnect, and that a panic frees a buyer's place.
- That a buyer's searches take short turns, that none is left waiting, and that each need gets its `READY` however many offers change between its turns, with or without a shortlist. That a shortlist is quicker than sending every match was only measured by hand.
- That offers which nearly pair don't make a search or a withdrawal slow, that a buyer with no use for a part doesn't read its changes from the store, and that searches leave time for suppliers. These count steps, or use a simulated clock.
- That a token isn't sent back, logged or saved. The limit on wrong tokens (`ERR later`) is the library's, and isn't tested here.
- The built broker, with 100,000 offers, with the largest minimums on all of them, with 1,000 needs, with 200 buyers searching at once, with a shortlist of two billion pairs while a supplier keeps changing offers, and with so many buyers that the next gets `BYE full` while a supplier still gets in.
- The built broker's times while suppliers send their lists again. The gate has some, and the rest are in slow/, for a quiet machine. The heavier loads under How long you wait were measured by hand, or worked out from smaller ones.

To run a script in slow/, start it in an empty folder with `PROGRAM` set to the built broker and `PORT` to a free port.
