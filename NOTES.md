# Notes

## Open questions about the spec
- Rules 16 and 17 can't both hold for a need without `best` whose pairs change faster than they can be sent. The broker keeps 16, and that need's `READY` waits. Should such a need be refused instead? README.md lists this with the other loads that still keep someone waiting.

## Rules that must always hold
1. A match stays inside my range at both extremes of its tolerance.
2. Every part that I'm quoted is of my kind and one of my sizes, and is rated for my voltage. I get pairs only if I said that I have room.
3. I'm quoted whole packs that cover my need, and never more than the supplier has.
4. Unless I ask for a shortlist, I hear once about everything that would do the job, whether it was offered before or after I asked.
5. However a value is written, it reaches the same buyers.
6. When an offer is withdrawn, so is every match that used it, and no other.
7. Once my offer or withdrawal is confirmed, it survives a crash, and nobody else can change it.
8. However many buyers subscribe, a supplier has room to sign in and withdraw.
9. I'm never told that a match is gone while its offers still stand.
10. A value or a range in one of the doubtful forms below is refused, and changes nothing.
11. At each `READY`, my shortlist is exactly the best matches in the catalog that I've caught up with, and I never hold more than I asked for.
12. A quoted cost is exactly what those packs cost, and no other whole packs in stock from those offers would meet their minimums and cover my need for less.
13. I'm never quoted fewer pieces from an offer than its minimum.
14. An offer with no minimum is quoted just as it would be if there were no minimums.
15. A blank line changes nothing about my session.
16. While I keep reading, I hear within seconds that a match is gone, and my commands are answered, whatever searching my needs have left to do.
17. With or without a shortlist, each of my needs gets its `READY`, even while suppliers keep changing offers.

## Other rules
- A notation that could mean two things is refused: a capacitor's value as a bare number (`104`), in `MF` or `FF`, or with a closing small `f` after the prefix `m` or no prefix (`1mf`, `4m7f`, `1f`), the prefix `M` with `OHM` or `OHMS` all in capitals (`10MOHM`, `1M5OHM`), a comma that doesn't separate thousands (`4,7k`), a range with three dots (`100...470k`), a range from a bare number other than zero to a value that its prefix scales (`4.6..4.8k`, but not `9..10R5`), a tolerance as a bare number, and the letters B, C, D, F and G on a capacitor of 10 pF or less.
- A resistor's bare number is ohms, and never a marking code, so `472` is 472 ohms. `m` is milli and `M` is mega. A size without `M` is in inches.
- A value has to be a whole number of nano-ohms, attofarads or millivolts, and at most 4 GΩ or 4 F at its high extreme. Its low extreme has to be above zero, so a zero-ohm jumper can't be offered. A need's range may start at zero, and that end may be bare for either kind (`0..100n`, `0.0..4k7`).
- A size is a chip footprint, and a smaller one isn't assumed to fit. Leaded parts and cans can't be named.
- Power, dielectric and drift aren't carried, so a buyer has to check them before ordering.
- Buyers don't sign in, so anyone who can reach the port can see every offer, and what it costs.
- A quantity, a pack or a stock is at most 10^12 pieces. Stock may be zero, and pieces that don't fill a pack aren't quoted.
- A minimum needn't be whole packs, or in stock. If the whole packs in stock don't reach it, the offer is accepted and stands, but matches nothing.
- The priced half of a pair is quoted at its cheapest even if the other half has no price. So `buy` can be more than the need takes, on a line with no `cost` to show why.
- A quote reserves nothing, so several matches or buyers may be quoted the same stock. Each half of a pair comes from one offer, and small stocks aren't pooled. A pair may have two suppliers, and two of the buyer's sizes.
- Each part of a pair has to be rated for the whole voltage. No pair is sent if one of its parts would do alone.
- A pair's name has the older offer first. Its `worst` is rounded outward, to a nano-ohm or an attofarad.
- Changing an offer, even just its stock, its price or its minimum, withdraws its matches and sends those that still hold again. That's so even if no quote would differ, as when a break is added that repeats the price before it. Sending the same offer again, in any notation, changes nothing.
- Without `best`, there's no limit on matches, and every pair is sent. On a large catalog, a wide range can have millions of pairs, and they come in no order of merit, sometimes after a long pause. Commands, withdrawals and new singles don't wait for that search to end, and nor do other clients. A buyer's needs take turns at searching.
- A shortlist's search holds up no command, other need or other client for more than a turn. It takes no longer than sending every match would, and steady changes to offers that are too dear for the list don't hold `READY` off. So a reply, even to `PING`, can come between a `GONE` and its replacement.
- A buyer who falls behind, or is among many on a busy catalog, may never hear of an offer that came and went meanwhile. One who reads nothing for a minute while output is waiting is disconnected. A slow reader has no other limit, though it keeps an old version of the catalog in memory, up to about 15 MB for each 100,000 offers.
- A blank line has the limit of any other line, 1,024 bytes, and doesn't count as silence.
- A connection with no needs is closed after a minute of silence. A buyer's needs end once it has closed its sending side and its requests have been answered, and it gets no `GONE` for a need that has ended.
- If a client sends ahead and then closes its connection altogether, its later requests may not be run.
- An offer stands until it's withdrawn, even if its supplier disconnects or is taken out of `SUPPLIERS`. To clear those, the operator signs in under that name.
