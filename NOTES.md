# Notes

## Open questions
SPEC.md is a short brief. These are the choices that the owner may want to make differently.

- **Who carries an empty room's share?** Those who stay. They buy the leaver out at once, and the
  next person buys in at the value on their own day. The other way would be for the leaver to wait.
- **How does value fall?** In a straight line, day by day, to nothing at the end of a lifespan that
  is given with the purchase.
- **Does an opt-out reach back?** No, it counts from its date. Someone who shared an item before
  then still owes their part of a receipt from that time, even if it turns up later.
- **Does a repair add value?** Only if it's given a lifespan of its own. Otherwise it's upkeep, and
  those who come later pay nothing for it.

## Rules that must always hold
1. The shares in every item add up to the whole.
2. Each settlement sums to zero cents, and its payments leave everyone exactly even.
3. Nobody is charged for an item they opted out of.
4. A paid settlement never changes.
5. A receipt found later produces a separate correction among the people it concerned, after which
   everyone has paid what they would have if it had been recorded on time.
6. An entry is saved whole or not at all, and none is lost when two people record at once.
