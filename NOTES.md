# Notes

## Open questions
None.

## Rules that must always hold
1. The shares in every item add up to the whole.
2. Each settlement sums to zero cents, and its payments leave everyone exactly even.
3. Nobody is charged for an item they opted out of, beyond handing on money that they received for
   it.
4. A paid settlement never changes.
5. A receipt found later produces a separate correction among the people it concerned, after which
   everyone has paid what they would have if it had been recorded on time.
6. An entry is saved whole or not at all, and none is lost when two people record at once.
7. If everyone leaves on one day and nothing else happens that day, each person's total is the same
   to the cent, in however many entries and whatever order it's typed.
8. Putting a purchase or a move right with another of its kind never loses an opt-out, unless the
   command says `--afresh`.
9. A sale gives the item's owners exactly its price, and nothing that happens after the sale makes
   anyone pay or get a cent for that item.
10. If a day has only moves and one sale or offer, each person's total is the same to the cent,
    whether that is typed before, between or after the moves, wherever it's accepted.
11. No two items that are in the flat at the same time have the same name.
12. Buying under an old name changes nothing that anyone pays or gets for the old item.
13. A newly typed opt-out or opt-in is never for an item that's broken or sold.
14. No opt-out or opt-in passes to another item without a refusal or a warning, unless its own entry
    is replaced.

## Other rules
These are the ones that neither SPEC.md nor README.md gives.

### Money
- A price is from 0.01 to a billion euros, which keeps sums from overflowing. It has a point or a
  comma and at most two places, so "1.200" is refused and not read as 1.20.
- Several `--paid-by` names put up equal parts.
- A repair without a lifespan is upkeep, and those who come later pay nothing for it.
- An item's odd cents go to the same places each time, so a one-for-one move costs those who stay
  nothing, unless just one of the two has opted out of the item. A sale's odd cents go to those whom
  `shares` lists first.
- A purchase's odd cents go to those who have had their rooms longest. So a backdated move or change
  of rooms can shift a cent of a later purchase, to where it would have gone on time.

### People, names and days
- Names ignore case and keep their first spelling.
- A room holds one person, so a couple gives theirs two names. To change rooms, move out and in in
  one `move`.
- A payer, or whoever a sale names, has to have moved in by that entry's place in the history, and
  may have left.
- A date may be in the future.
- An entry that would make another impossible is refused, and the message names the other.

### Offers, sales and breakages
- An item that's broken, sold or not yet bought can't be repaired, broken, offered or sold. So for
  one that was mended, record only the repair.
- An item that's waiting for a buyer, whether it's on offer or just unwanted, keeps its owners and
  their odd cents, and its value goes on falling. No repair of it can be recorded, even with
  `--fault`.
- An item on offer can't be offered again. Opting out of or into it is accepted, and moves no money.
  `broke --fault` can name any resident who hasn't opted out, even one who owns none of it.
- Retracting an offer makes the buy-ins and payouts that it had held back, each at its own day's
  value.
- When a day's buy-ins and payouts are undone, its opt-outs and opt-ins themselves still count. A
  book that was saved without undoing them is put right by its next entry's settlement.
- A sale with no price is at the day's value, even if that's 0.00. A late entry can change that
  value, or who gets the price, but never a typed price.

### Opt-outs
- An opt-out counts from its date, so someone who shared an item before then still owes their part
  of a receipt from that time. It lasts until `opt-in`, even if they move out and come back.
- Someone who has opted out can be named by `--paid-by` or `--received-by`, but not by `--to` or
  `--fault`. The flatmates have to settle such damage among themselves.
- `shares` lists as opted out only the residents who are, whether or not they own a share.
- Someone whom a purchase leaves out can't have their only move in cancelled or given another name
  until that purchase is replaced with `--afresh`.
- An opt-out or opt-in stays valid if an earlier breakage or sale is recorded later.

### Which item a name means
- A name means the latest item bought under it before the entry's place in the history. So on the
  day of a new purchase, it's the old item in the entries that were recorded before that purchase.
- No opt-out or opt-in goes back to an earlier item. A purchase can't be retracted, renamed or moved
  to after one that's for it, and a replacement can't take its own there, whether that's alone or in
  a move, unless a move replaces a move with `--afresh`. If the earlier item is gone as well, the
  refusal only says that it's an earlier one.
- An opt-out can go on to a later item, if its move is put after that purchase or the purchase
  before it. Another entry's opt-in can only be taken over by a new purchase, and not by a
  replacement. The purchase is refused if what it takes over is then impossible, as for someone who
  already shares the item.

### Replacing and retracting
- What a replacement keeps shows in its heading, and counts as if typed, except for rule 13. Typed
  opt-outs come after the kept ones, with no repeats. They're kept even if a purchase is renamed,
  and a kept lifespan has as many months as before, from the new entry's day.
- A sale, an offer, an opt-out or an opt-in keeps only the day, so none has `--afresh`. On the other
  commands, `--afresh` without `--replaces` is a wrong command line.
- A refused replacement's message says that `--afresh` drops what was kept, unless it would be
  refused in the same words with `--afresh`.
- Retracting or replacing an entry withdraws its own settlement if none of that is marked as paid.
  Otherwise the settlement stands, and the correction undoes it. Other unpaid settlements always
  stand, since someone may have sent the money already.
- Retracting a replacement doesn't bring back the entry that it replaced. Both are then cancelled,
  and the first has to be recorded again.

### Settlements
- A settlement is called a correction if its entry cancels another, is dated before a move, changes
  what's due for another day, or undoes a buy-in or a payout. One that leaves everyone even just
  says "Nothing to pay."
- A correction has one line for like events of one day, which says "2 times", and a line that only
  moves a rounded cent says "odd cents only". Both are told from the amount, so on a share of a few
  cents they may be off. A line that reverses a taken-back one says "correction undone".

### Warnings about namesakes
- The warning that someone has lived here before is given once for each such person, when the move
  is recorded or put right. Only earlier moves out that still count are looked at.
- A replacement renames someone who had moved back in if it's a move that leaves them out, and
  brings in a name that the old one didn't. Changing rooms doesn't count. There's one warning for
  each such person.
- That warning lists a settlement if one of the person's own payments in it is marked as paid, even
  if its entry is cancelled. The entry, or one of their lines in it, has to be dated on or after the
  old move's day. If that day had been put right, the earliest one counts.
