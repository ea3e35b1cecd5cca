# Notes

## Open questions
None.

## Rules that must always hold
1. The shares in every item add up to the whole.
2. Each settlement sums to zero cents, and its payments leave everyone exactly even.
3. Nobody is charged for an item they opted out of, beyond handing on money that they received for
   it.
4. A paid settlement never changes.
5. A receipt found later produces a separate correction among the people it concerned, after which
   everyone has paid what they would have if it had been recorded on time.
6. An entry is saved whole or not at all, and none is lost when two people record at once.
7. If everyone leaves on one day and nothing else happens that day, each person's total is the same
   to the cent, in however many entries and whatever order it's typed.
8. Putting a purchase or a move right with another of its kind never loses an opt-out, unless the
   command says `--afresh`.
9. A sale gives the item's owners exactly its price, and nothing that happens after the sale makes
   anyone pay or get a cent for that item.
10. If a day has only moves and one sale or offer, each person's total is the same to the cent,
    whether that is typed before, between or after the moves, wherever it's accepted.
11. No two items that are in the flat at the same time have the same name.
12. Buying under an old name changes nothing that anyone pays or gets for the old item.
13. A newly typed opt-out or opt-in is never for an item that's broken or sold.
14. No opt-out or opt-in passes to another item without a refusal or a warning, unless its own entry
    is replaced.

## Other rules
- Value falls in a straight line, day by day, to nothing at the end of a lifespan that's given with
  the purchase. That's five years unless `--lasts` says otherwise. Values are rounded down to the
  cent.
- A repair adds value only if it's given a lifespan of its own. Otherwise it's upkeep, and those who
  come later pay nothing for it.
- Those who stay carry an empty room's share. They buy the leaver out at once, and the next person
  buys in at the value on their own day.
- An item's odd cents go to the same places each time, so a one-for-one move costs those who stay
  nothing, unless just one of the two has opted out of the item.
- A purchase's odd cents go to those who have had their rooms longest. So a backdated move or change
  of rooms can shift a cent of a later purchase, to where it would have gone on time.
- A price is from 0.01 to a billion euros, which keeps sums from overflowing. It has a point or a
  comma and at most two places, so "1.200" is refused and not read as 1.20.
- Several `--paid-by` names put up equal parts. A payer has to have moved in by that day, but may
  have left or opted out.
- A room holds one person, so a couple gives theirs two names. To change rooms, move out and in in
  one `move`.
- When a move or an opt-out leaves an item with no resident who wants it, that day's buy-ins and
  payouts for it are undone, back to the start of the day or to the day's latest purchase, repair or
  breakage of it. Those who owned it then keep it, with the same odd cents, until someone wants it.
  Meanwhile no repair of it can be recorded.
- A book that was saved without undoing them is put right by its next entry's settlement.
- A sale or an offer first undoes that day's buy-ins and payouts for the item in the same way. The
  day's opt-outs and opt-ins themselves still count.
- Whoever a sale names owes its whole price. The owners get equal parts, even those who are waiting
  for a buyer, and the odd cents go to those whom `shares` lists first.
- A sale with no price is at the day's value, even if that's 0.00. A late entry can change that
  value, or who gets the price, but never a typed price.
- Whoever a sale names has to have moved in by that day, and may have left. On the day they move in,
  the move has to be recorded first. `--to` is refused for someone who has opted out of the item,
  and `--received-by` isn't.
- An item on offer keeps its owners until it's sold or broken, and its value goes on falling. No
  repair of it can be recorded, even with `--fault`. `broke --fault` can name any resident who
  hasn't opted out, even one who owns none of it.
- Opting out of or into an item that's on offer is accepted, and moves no money. `shares` lists as
  opted out only the residents who are, whether or not they own a share.
- An opt-out or opt-in stays valid if an earlier breakage or sale is recorded later. A move's
  replacement can keep such an opt-out, but is refused if it's typed again.
- Retracting an offer makes the buy-ins and payouts that it had held back, each at its own day's
  value.
- An item that's broken, sold or not yet bought can't be sold or offered, and one that's on offer
  can't be offered again. A sold one can't be repaired or broken.
- `--without` has to name someone who moves in, before or after the purchase. Their only move in
  can't be cancelled or given another name until that purchase is replaced with `--afresh`.
- An opt-out counts from its date. Someone who shared an item before then still owes their part of a
  receipt from that time, even if it turns up later.
- An opt-out lasts until `opt-in`, even if the person moves out and comes back. It's for one item,
  and doesn't pass to the next of that name.
- `--fault` is refused for someone who opted out of the item, since they're never charged for it.
  The flatmates have to settle that among themselves.
- A correction can take back a payout from someone who has since opted out or left.
- `broke` is final: the item can't be repaired afterward. For one that was mended, record only the
  repair.
- The warning that someone has lived here before is given once for each such person, when the move
  is recorded or put right. Only earlier moves out that still count are looked at.
- A replacement renames someone who had moved back in if it's a move that leaves them out, and
  brings in a name that the old one didn't. Changing rooms doesn't count. There's one warning for
  each such person.
- That warning lists a settlement if one of the person's own payments in it is marked as paid, even
  if its entry is cancelled. The entry, or one of their lines in it, has to be dated on or after the
  old move's day. If that day had been put right, the earliest one counts.
- Names ignore case and keep their first spelling. An item's name is free again once it's broken or
  sold, but not while it's on offer.
- An item's name means the latest one bought under it by the command's day. On the day of a new
  purchase, it means the old item in the entries that were recorded before that purchase.
- A purchase under an old name can't be retracted, renamed or moved to after an opt-out or opt-in
  for it, which would then be for the old item. Nor can a replacement put it before an opt-in for
  the old item. It can be moved to before an opt-out, which is then for the new item.
- A purchase that takes over opt-outs or opt-ins gives one warning for each of their entries. It's
  refused if one of them is then impossible, as for someone who already shares the item.
- A move that keeps an opt-out can't be moved to before that item's purchase without `--afresh`,
  even if an older item had the name then. Moved to after a new purchase, it opts out of the new
  item.
- An opt-out or opt-in can't replace the same person's for a later item of that name, whether it's
  alone or in a move, unless a move replaces a move with `--afresh`. If the earlier item is gone as
  well, the refusal only says that it's an earlier one.
- Events of one day count in the order they were recorded in. So a repair that's dated on a move's
  day, but recorded after it, goes to the newcomer. A date may be in the future.
- A settlement has its entry's number. It's called a correction if the entry cancels another, is
  dated before a move, changes what's due for another day, or undoes a buy-in or a payout. One that
  leaves everyone even just says "Nothing to pay."
- A correction has one line for like events of one day, which says "2 times", and a line that only
  moves a rounded cent says "odd cents only". Both are told from the amount, so on a share of a few
  cents they may be off. A line that reverses a taken-back one says "correction undone".
- A late entry leaves unpaid settlements alone too, since someone may have sent the money already.
- What a replacement keeps shows in its heading, and counts as if typed, except for rule 13. Typed
  opt-outs come after the kept ones, with no repeats. They're kept even if a purchase is renamed,
  and a kept lifespan has as many months as before, from the new entry's day.
- A sale or an offer that replaces an entry keeps only its day, so neither has `--afresh`.
- A refused replacement's message says that `--afresh` drops what was kept, unless it would be
  refused in the same words with `--afresh`. Without `--replaces`, that's a wrong command line.
- A saved replacement means what its heading says, even if it was saved without keeping anything.
- Retracting or replacing an entry withdraws its own settlement if none of that is marked as paid.
  Otherwise the settlement stands, and the correction undoes it.
- Retracting a replacement doesn't bring back the entry that it replaced. Both are then cancelled,
  and the first has to be recorded again.
- A book whose events were changed by hand isn't refused. The next settlement makes up the
  difference, even between a name's old and new spelling.
- An entry that would make another impossible is refused, and the message names the other.
- A payment that's marked as paid can't be unmarked.
