# Reviews

## 2027-01-09, after minimum orders
Three bugs, all about a buyer waiting minutes on a large catalog. I saw no wrong match, quantity or cost, and no lost change.

### What I tried
- About 200 spellings of values, tolerances, ranges, prices and minimums, the largest quantities and costs, and lines that were cut short, too long or ended in CR LF.
- 18,000 random offers, withdrawals, needs and kills, against a separate model in exact fractions. It had minimums, breaks, many ties, pairs and shortlists, and it agreed on every match.
- Strangers, a second broker on the same data, a kill or a stop while 20 connections wrote, and data that was cut, damaged, linked or replaced while in use.
- Slow readers, a broker that's out of room or memory, and up to 1,000 needs on 100,000 or 200,000 offers while a supplier changed them.

### Bugs
All three use this list of 100,000 offers, for i from 0 to 99,999:

    OFFER p{i} resistor {V[i % 120]} size={Z[i / 120 % 4]} volts=50 pack=100 stock=5000 …

V is the 120 E24 values from 10 ohms to 910k, rising, and Z is 0402, 0603, 0805 and 1206. To *refresh* the list is to send it again in that order, with another `stock`. One buyer sends these 24 needs on one connection, one for each E24 value v from 1k to 9k1:

    NEED n{v} resistor {0.98 v}..{1.02 v} size=0402,0603,0805,1206 volts=25 qty=100 pairs=yes …

**1. After a stock refresh, a buyer's `GONE` and its replies are over three minutes late.**
- Input: acme offers the list with `tol=5%`. The buyer sends the needs without `best`, and waits for each `READY`. None has a match. bolt sends `OFFER g resistor 4k7 tol=1% size=0603 volts=50 pack=100 stock=5000`, and the buyer reads its matches. acme refreshes once, which takes 5 s over 100 connections. Then bolt sends `WITHDRAW g`, and the buyer sends `PING`.
- Right: `GONE n4700 bolt/g` and `OK` within seconds. The buyer is reading, has only about 4,000 lines to get, and meanwhile holds a match that's no longer for sale. NOTES.md allows a pause in the search for pairs, but says that commands and withdrawals don't wait for it. With `best=5` on the needs, both lines come in 5 ms.
- Seen: both came after 196 s, and the `OK` after 185 s in another run. The first `READY`s, with no match to send, also took 193 s, against 6 s with `best=5`.

**2. Shortlists get nothing for as long as a supplier keeps refreshing offers of equal price.**
- Input: acme offers the list with `tol=1% price=0.01`. It then refreshes it over and over on one connection, ten lines at a time, which came to about 500 changes a second. The buyer sends the needs with `best=5`.
- Right: five matches and a `READY` for each need, within seconds. That takes 0.6 s when nothing changes. Every need has over 800 singles standing the whole time, and no price ever changes. README.md says that losing a match from the list can start the search again, but this buyer has never been sent a list.
- Seen: 24 `OK`s, and then no `MATCH` or `READY` in 8 minutes, when I gave up. It was the same for 2 minutes with no prices. It didn't happen with one need, without `pairs=yes`, or at 100 changes a second.

**3. Changes to offers that are too dear for the list do hold `READY` off.**
- Input: acme offers the list with `tol=1% price=0.01`, and leaves it alone. bolt offers it with `tol=1% price=900`, and refreshes it over and over on 100 connections, 50 lines ahead on each, which came to about 19,000 changes a second. The buyer sends 100 needs with `best=5`, going round the 24 ranges with new ids and `qty` from 100 to 104.
- Right: a `READY` for each, since NOTES.md says that "steady changes to offers that are too dear for the list don't hold `READY` off". That takes 5 s when nothing changes.
- Seen: no `MATCH` or `READY` in 2 minutes, and then all of them within 2 s of bolt stopping. With 300 needs there were none in 400 s. It didn't happen with 24 needs, or with 100 at 7,500 changes a second.

### For the owner to decide
I don't count these as bugs, but each could hurt a user. Most are gaps that README.md or NOTES.md names.
- **Clients without needs can keep suppliers out.** With room for 32, 28 buyers and 4 connections that had only sent `PING` got a supplier `BYE full`.
- **When memory is short, `OFFERS` closes the connection with no reply.** That's when a supplier needs its ids, to withdraw some. I saw it for 100,000 ids with `STET_MEMORY=64M`, once offers were getting `ERR down`. I also saw it with 256M, after slow readers had kept old versions of one supplier's catalog, and they needn't sign in. `WITHDRAW` still worked.
- **A buyer who reads 1 KB a second is disconnected** while output is waiting, though NOTES.md gives the limit as reading nothing for a minute. The server's library sees reading only in large steps. At 4 KB a second it stayed.
- **A minimum that the stock doesn't reach gets the usual `OK`,** as in `stock=5000 min=5001`. The offer matches nothing, and the supplier isn't told.
- **A marking code or a decimal comma can be read as another value.** `472` is 472 ohms and not 4k7, and `4,700k` is 4.7M. Only the range in the `OK` shows it.
- **A supplier who's taken out of `SUPPLIERS` is still quoted,** and can no longer withdraw.
- **Nothing limits guesses at a token from a private network.** After 300 wrong ones, the right one signed in.
- **A data file that's cut short after a kill is taken for an unfinished write.** Cut in half, it started with 17 of 49 offers, and only the log said that anything was removed. After a clean stop, the same cut is refused.
