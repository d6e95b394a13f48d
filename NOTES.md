# Notes

## Rules that must always hold
1. A match stays inside my range at both extremes of its tolerance.
2. Every part that I'm quoted is of my kind and one of my sizes, and is rated for my whole voltage. I get pairs only if I said that I have room.
3. I'm quoted whole packs that cover my need and meet the offer's minimum, and never more than the supplier has.
4. A quoted cost is exactly what those packs cost, and no other such packs from those offers would cost less.
5. Unless I ask for a shortlist, I hear once about everything that would do the job, whether it was offered before or after I asked.
6. At each `READY`, my shortlist is exactly the best matches in the catalog that I've caught up with, and I never hold more than I asked for.
7. When an offer is withdrawn, so is every match that used it. I'm never told that a match is gone while its offers still stand.
8. However a value is written, it reaches the same buyers. A value or a range in one of the doubtful forms below is refused, and changes nothing.
9. Once my offer or withdrawal is confirmed, it survives a crash, and nobody else can change it.
10. However many buyers subscribe, a supplier has room to sign in and withdraw.
11. A blank line changes nothing about my session.
12. While I keep reading, I hear within seconds that a match is gone, and my commands are answered, whatever searching my needs have left to do. README.md gives the limits of this, under "How long you wait".
13. With or without a shortlist, each of my needs gets its `READY`, even while suppliers keep changing offers. The same section of README.md gives the limits of this too.

## Other rules
- A notation that could mean two things is refused: a capacitor's value as a bare number (`104`), in `MF` or `FF`, or with a closing small `f` after the prefix `m` or no prefix (`1mf`, `4m7f`, `1f`), the prefix `M` with `OHM` or `OHMS` all in capitals (`10MOHM`, `1M5OHM`), a comma that doesn't separate thousands (`4,7k`), a range with three dots (`100...470k`), a range from a bare number other than zero to a value that its prefix scales (`4.6..4.8k`, but not `9..10R5`), a tolerance as a bare number, and the letters B, C, D, F and G on a capacitor of 10 pF or less.
- A resistor's bare number is ohms, and never a marking code, so `472` is 472 ohms. A comma is never a decimal point, so `4,700k` is 4.7M. `m` is milli and `M` is mega. A size without `M` is in inches.
- Some forms that data sheets use are refused: the value `4E7`, `tol=+80/-20%`, `size=6432M`, `volts=50VDC` and `qty=1,000`.
- A value has to be a whole number of nano-ohms, attofarads or millivolts, and at most 4 GΩ or 4 F at its high extreme. Its low extreme has to be above zero, so a zero-ohm jumper can't be offered. A need's range may start at zero, and that end may be bare for either kind (`0..100n`, `0.0..4k7`).
- A size is a chip footprint, and a smaller one isn't assumed to fit. Leaded parts and cans can't be named.
- Power, dielectric and drift aren't carried, so a buyer has to check them before ordering.
- Buyers don't sign in, so anyone who can reach the port can see every offer, and what it costs.
- A quantity, a pack or a stock is at most 10^12 pieces. Stock may be zero, and pieces that don't fill a pack aren't quoted.
- An offer that was saved before there were minimums has `min=1`.
- The priced half of a pair is quoted at its cheapest even if the other half has no price. So `buy` can be more than the need takes, on a line with no `cost` to show why.
- A quote reserves nothing, so several matches or buyers may be quoted the same stock. Each half of a pair comes from one offer, and small stocks aren't pooled. A pair may have two suppliers, and two of the buyer's sizes.
- A pair's name has the older offer first. Its `worst` is rounded outward, to a nano-ohm or an attofarad.
- Changing an offer, even just its stock, its price or its minimum, withdraws its matches and sends those that still hold again. That's so even if no quote would differ, as when a break is added that repeats the price before it. Sending the same offer again, in any notation, changes nothing.
- Without `best`, there's no limit on matches, and pairs come in no order of merit, sometimes after a long pause. Commands, withdrawals and new singles don't wait for that search to end, and nor do other clients. A buyer's needs take turns at searching.
- A need whose pairs change faster than they can be sent isn't refused. Replies and `GONE`s come first, and its `READY` waits.
- A shortlist's search holds up no command, other need or other client for more than a turn, so a reply, even to `PING`, can come between a `GONE` and its replacement. The search takes no longer than sending every match would, and steady changes to offers that are too dear for the list don't hold `READY` off.
- A shortlist's turn goes through about 1,000 offers, and more to make up for changes since the last. With no room for pairs, the first turn finds all the singles. Losing a match from the list can start the search again. If the best offers go faster than turns can find them, the whole search is made in one turn, so the list still comes.
- To leave time for suppliers, searches run at about two fifths of their speed while offers are changing, and among many buyers a notice may be held back for 100 ms.
- A buyer who falls behind, or is among many on a busy catalog, may never hear of an offer that came and went meanwhile. One who reads nothing for a minute while output is waiting is disconnected. A slow reader has no other limit, though it keeps an old version of the catalog in memory, up to about 15 MB for each 100,000 offers.
- There's room for one connection for each 2 MB of memory (`STET_MEMORY`, or the machine's), or fewer if the process is short of file descriptors. An eighth of that room, rounded up, is kept from buyers, so with room for 47 there can be 41 buyers.
- A buyer is any connection that holds a need, signed in or not. A valid `NEED` that would make one too many gets `BYE full` in place of its reply. A buyer's place is free again once it cancels its last need or its connection ends.
- Clients without needs can take the rest of the room, and a supplier then gets `BYE full`. That includes a refused buyer who goes on sending, for the few seconds that its connection takes to close.
- Once three quarters of the room is taken, a public address that holds many connections is turned away, before the broker can know that the newcomer is a supplier. A proxy that isn't on a private network is such an address.
- A blank line has the limit of any other line, 1,024 bytes, and doesn't count as silence.
- A byte-order mark before a command, or a `µ` in Latin-1, gets `ERR unknown` and closes the connection.
- Half a line gets `BYE idle` after 30 s, even from a buyer.
- A buyer's needs end once it has closed its sending side and its requests have been answered, and it gets no `GONE` for a need that has ended. If it has room for pairs, it may then get part of its answer or none, and no `READY`.
- If a client sends ahead and then closes its connection altogether, its later requests may not be run.
- An offer stands until it's withdrawn, even if its supplier disconnects or is taken out of `SUPPLIERS`. To clear those, the operator signs in under that name.
- When memory is short, `OFFERS` may close the connection with no reply, though `WITHDRAW` still works.
- Data that's cut short after a kill is taken for an unfinished write, so the broker starts with fewer offers, and only its log says so. After a clean stop, it refuses to start on such data.
