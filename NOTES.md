# Notes

## Open questions about the spec
- **Can two parts share the voltage?** We say no. Each part of a pair has to be rated for all of it, since leakage can put nearly all of it across one capacitor in series.
- **Should a pair be sent if one of its parts would do alone?** We say no. The buyer gets that part as a single match, for at least as long as the pair would have stood.
- **What is a size?** We take it to be a chip footprint, and a buyer lists those that the board can take. A smaller one isn't assumed to fit. Leaded parts and cans can't be named yet.
- **Do power, dielectric, drift or price count?** The spec names none of them, so they aren't carried, and a buyer has to check them before ordering.
- **Who may connect?** Suppliers sign in, so that nobody else can withdraw their offers. Buyers don't, so anyone who can reach the port can see every offer.

## Rules that must always hold
1. A match stays inside my range at both extremes of its tolerance.
2. Every part that I'm quoted is of my kind and one of my sizes, and is rated for my voltage. I get pairs only if I said that I have room.
3. I'm quoted whole packs that cover my need, and never more than the supplier has.
4. I hear once about everything that would do the job, whether it was offered before or after I asked.
5. However a value is written, it reaches the same buyers.
6. When an offer is withdrawn, so is every match that used it, and no other.
7. Once my offer or withdrawal is confirmed, it survives a crash, and nobody else can change it.
