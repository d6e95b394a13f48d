# Reviews
The five bugs below have since been fixed, and blank lines are now skipped. README.md says which loads can still keep someone waiting.

## 2027-01-09, after minimum orders
Three bugs, all about a buyer waiting minutes on a large catalog. I saw no wrong match, quantity or cost, and no lost change.

### What I tried
- About 200 spellings of values, tolerances, ranges, prices and minimums, the largest quantities and costs, and lines that were cut short, too long or ended in CR LF.
- 18,000 random offers, withdrawals, needs and kills, against a separate model in exact fractions. It had minimums, breaks, many ties, pairs and shortlists, and it agreed on every match.
- Strangers, a second broker on the same data, a kill or a stop while 20 connections wrote, and data that was cut, damaged, linked or replaced while in use.
- Slow readers, a broker that's out of room or memory, and up to 1,000 needs on 100,000 or 200,000 offers while a supplier changed them.

### Bugs
All three use this list of 100,000 offers, for i from 0 to 99,999:

    OFFER p{i} resistor {V[i % 120]} size={Z[i / 120 % 4]} volts=50 pack=100 stock=5000 …

V is the 120 E24 values from 10 ohms to 910k, rising, and Z is 0402, 0603, 0805 and 1206. To *refresh* the list is to send it again in that order, with another `stock`. One buyer sends these 24 needs on one connection, one for each E24 value v from 1k to 9k1:

    NEED n{v} resistor {0.98 v}..{1.02 v} size=0402,0603,0805,1206 volts=25 qty=100 pairs=yes …

**1. After a stock refresh, a buyer's `GONE` and its replies are over three minutes late.**
- Input: acme offers the list with `tol=5%`. The buyer sends the needs without `best`, and waits for each `READY`. None has a match. bolt sends `OFFER g resistor 4k7 tol=1% size=0603 volts=50 pack=100 stock=5000`, and the buyer reads its matches. acme refreshes once, which takes 5 s over 100 connections. Then bolt sends `WITHDRAW g`, and the buyer sends `PING`.
- Right: `GONE n4700 bolt/g` and `OK` within seconds. The buyer is reading, has only about 4,000 lines to get, and meanwhile holds a match that's no longer for sale. NOTES.md allows a pause in the search for pairs, but says that commands and withdrawals don't wait for it. With `best=5` on the needs, both lines come in 5 ms.
- Seen: both came after 196 s, and the `OK` after 185 s in another run. The first `READY`s, with no match to send, also took 193 s, against 6 s with `best=5`.

**2. Shortlists get nothing for as long as a supplier keeps refreshing offers of equal price.**
- Input: acme offers the list with `tol=1% price=0.01`. It then refreshes it over and over on one connection, ten lines at a time, which came to about 500 changes a second. The buyer sends the needs with `best=5`.
- Right: five matches and a `READY` for each need, within seconds. That takes 0.6 s when nothing changes. Every need has over 800 singles standing the whole time, and no price ever changes. README.md says that losing a match from the list can start the search again, but this buyer has never been sent a list.
- Seen: 24 `OK`s, and then no `MATCH` or `READY` in 8 minutes, when I gave up. It was the same for 2 minutes with no prices. It didn't happen with one need, without `pairs=yes`, or at 100 changes a second.

**3. Changes to offers that are too dear for the list do hold `READY` off.**
- Input: acme offers the list with `tol=1% price=0.01`, and leaves it alone. bolt offers it with `tol=1% price=900`, and refreshes it over and over on 100 connections, 50 lines ahead on each, which came to about 19,000 changes a second. The buyer sends 100 needs with `best=5`, going round the 24 ranges with new ids and `qty` from 100 to 104.
- Right: a `READY` for each, since NOTES.md says that "steady changes to offers that are too dear for the list don't hold `READY` off". That takes 5 s when nothing changes.
- Seen: no `MATCH` or `READY` in 2 minutes, and then all of them within 2 s of bolt stopping. With 300 needs there were none in 400 s. It didn't happen with 24 needs, or with 100 at 7,500 changes a second.

### For the owner to decide
I don't count these as bugs, but each could hurt a user. Most are gaps that README.md or NOTES.md names.
- **Clients without needs can keep suppliers out.** With room for 32, 28 buyers and 4 connections that had only sent `PING` got a supplier `BYE full`.
- **When memory is short, `OFFERS` closes the connection with no reply.** That's when a supplier needs its ids, to withdraw some. I saw it for 100,000 ids with `STET_MEMORY=64M`, once offers were getting `ERR down`. I also saw it with 256M, after slow readers had kept old versions of one supplier's catalog, and they needn't sign in. `WITHDRAW` still worked.
- **A buyer who reads 1 KB a second is disconnected** while output is waiting, though NOTES.md gives the limit as reading nothing for a minute. The server's library sees reading only in large steps. At 4 KB a second it stayed.
- **A minimum that the stock doesn't reach gets the usual `OK`,** as in `stock=5000 min=5001`. The offer matches nothing, and the supplier isn't told.
- **A marking code or a decimal comma can be read as another value.** `472` is 472 ohms and not 4k7, and `4,700k` is 4.7M. Only the range in the `OK` shows it.
- **A supplier who's taken out of `SUPPLIERS` is still quoted,** and can no longer withdraw.
- **Nothing limits guesses at a token from a private network.** After 300 wrong ones, the right one signed in.
- **A data file that's cut short after a kill is taken for an unfinished write.** Cut in half, it started with 17 of 49 offers, and only the log said that anything was removed. After a clean stop, the same cut is refused.

## 2027-01-09, a second look at the same code
Two more bugs, both about waiting minutes. I saw no wrong match, quantity or cost, and no lost change. I didn't retry the three bugs above, and the code hasn't changed since.

### What I tried
- How buyers affect a supplier: up to 5,000 buyers who only listen, and up to 800 who search at once.
- Needs without `best` while parts of the other kind keep changing, and shortlists on 100,000 offers in which tighter parts cost more.
- Random capacitors and resistors with uneven tolerances, against a separate model in exact fractions. Three suppliers sent ahead, three buyers reused their needs' ids, and the buyers left up to 36,000 requests' notices unread. It agreed on all 10,000 matches that it checked.
- Data saved by the builds from before prices and before minimums, after a stop and after a kill. It's read correctly, and the build from before minimums refuses to start rather than drop them.
- A disk that refuses writes (a limit on file size), a restart with memory full, two million replacements, the quota of 100,000, and a stop during searches. Withdrawals still worked when the disk or memory was full.
- Blank lines, tabs, Latin-1, half a line, a closed sending side, signing in twice, and odd values of `SUPPLIERS`.

### Bugs
These use the list of resistors and the 24 ranges from the review above, with `tol=1%`. The capacitors are, for each i from 0:

    OFFER c{i} capacitor {E[i % 24]}n tol=10% size=0603 volts=50 pack=100 stock=5000

E is the E24 values from 10 to 91.

**1. Buyers who want none of a supplier's parts make its list take over 11 minutes, in place of 10 seconds.**
- Input: on a fresh broker, 1,000 buyers each connect, send `NEED x capacitor 90n..110n size=0603 volts=16 qty=100`, read `READY x`, and stay silent. acme then sends the 100,000 resistors on one connection, sending ahead and reading its replies.
- Right: every `OK` within seconds. It takes 10 s with no buyers. None of these buyers has anything to be told, and they're far fewer than README.md gives room for. Meanwhile, the end of a supplier's list isn't on offer, or is still quoted at its old stock and price.
- Seen: 695 s. Refreshing the list over 100 connections then took 148 s. Withdrawals are as slow: 4,000 took 23 s. One connection made about 11,000 changes a second with no buyers, 1,500 with 100, 150 with 1,000, and 23 with 5,000. It was quick again once the 1,000 had canceled their needs, though they stayed connected.
- One buyer who's searching slows a supplier too. With the resistors standing, bolt sent 100,000 capacitors on one connection in 11 s. Refreshing them took 175 s while one buyer read the matches of the 24 needs, without `best`.

**2. Needs without `best` get no `READY` for as long as parts of the other kind keep changing.**
- Input: acme offers just the first 480 resistors, and leaves them alone. bolt offers 20,000 capacitors, and refreshes them over and over on 100 connections, ten lines at a time on each, which came to about 8,000 changes a second. A buyer sends 1,000 needs on one connection, going round the 24 ranges with new ids, and with `size=0603 volts=25 qty=100 pairs=yes`.
- Right: a `READY` for each within seconds, as when nothing changes (4 s). README.md says that it comes once you've had every standing match. No resistor changes, so the buyer has had them all, but can't know that.
- Seen: all 13,929 `MATCH`es, and no `READY` in 5 minutes. All 1,000 came within 3 s of bolt stopping. It was the same for 2 minutes at 5,000 changes a second. It didn't happen without `pairs=yes`, with 100 needs, or at 2,400 changes a second. It's like bug 3 above, but has no shortlist, no prices, and no changed offer that could match.

### For the owner to decide
I don't count these as bugs, but each could hurt a user.
- **A buyer who closes its sending side can get part of its answer, with no `BYE`.** NOTES.md says that its needs end then, but a one-shot script may take what it got for everything. On the 100,000 resistors, `NEED n resistor 4k6..4k8 size=0603 volts=25 qty=100 pairs=yes` got its 208 singles and no pair. With `best=3` too, it got just `OK`. Only the missing `READY` shows it. Without pairs, the answer was whole.
- **A blank line closes the connection,** with `ERR unknown`. That ends all of a buyer's needs, and drops the rest of a supplier's list. So does a byte-order mark before the first command, or a `µ` in Latin-1 in an otherwise good request.
- **A buyer who takes 30 s over a line gets `BYE idle`,** and loses its needs, as someone typing might. README.md and NOTES.md don't give that limit.
- **A refused replacement leaves the old offer on sale.** That's as README.md says, but a supplier who sends `stock=0` with a bad value, and doesn't read its replies, is still quoted.
