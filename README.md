# Who Owns the Washing Machine

`whose` keeps flatmates' shares in what they bought together. Record purchases, repairs, breakages,
sales and moves, and it prints who pays whom, item by item.

Everyone who lives in the flat owns an equal share of each item, unless they opt out of it. An item's
value falls in a straight line to nothing, and shares change hands at the value of the day.

## Using it
Build it with `stet release -o out/whose`, and put out/ on your PATH. The book is flat.json in the
current folder, or the file that `--file` names.

    whose move --on 2022-10-01 --in Anna=1 --in Ben=2 --in Cem=3 --in Dora=4
    whose buy "washing machine" 480 --paid-by Anna --lasts 8y --on 2022-10-05
    whose buy TV 300 --paid-by Ben --without Dora --on 2023-01-10
    whose move --on 2024-04-01 --out Dora --in Emil=4 --opt-out Emil=TV

The last of those prints:

    Entry 4, 2024-04-01: Dora moves out, Emil moves into room 4, Emil opts out of TV

    Settlement 4
      1. Emil pays Dora 97.65 €
           washing machine  97.65  Emil buys 1/4 of its value of 390.63

Name the leaver and the newcomer in one `move` if they change on the same day, so that one pays the
other directly. If an entry leaves an item with no resident who wants it, a correction undoes that
day's buy-ins and payouts for it, and its owners wait for a buyer. Without `--on`, the day is today.
Some more, in the same flat:

| To | Run |
|-|-|
| mark settlement 4 as paid, or just its payment 1 | `whose paid 4` or `whose paid 4 1` |
| record a receipt found later, which makes a correction | `whose repair "washing machine" 80 --paid-by Dora --on 2023-06-01` |
| record a repair that adds value | `whose repair "washing machine" 150 --paid-by Cem --lasts 3y --on 2024-06-01` |
| leave a room empty: those who stay buy the share | `whose move --out Cem --on 2024-09-30` |
| give up a share, or take one after all | `whose opt-out Anna TV --on 2024-10-01` or `whose opt-in Emil TV --on 2024-10-01` |
| charge a repair to whoever did the damage | `whose repair TV 40 --paid-by Ben --fault Emil --on 2024-11-01` |
| write an item off (with `--fault`, the culprit pays the owners) | `whose broke TV --on 2025-02-01` |
| sell an item to a flatmate (with no price, at its value) | `whose sell "washing machine" 250 --to Ben --on 2025-03-01` |
| put entry 2 right, or cancel entry 5 | `whose buy "washing machine" 499,90 --paid-by Anna --replaces 2` or `whose retract 5` |
| see the open payments, the shares, the entries or one settlement | `whose owed`, `whose shares`, `whose log` or `whose show 4` |

An entry with `--replaces` keeps the old one's day, unless `--on` is typed. A purchase, move, repair
or breakage that replaces one of its own kind also keeps its `--without` names and `--opt-out`
pairs, and its `--lasts` or `--fault` unless either is typed. To keep only the day, add `--afresh`.

### Using a name again
Once an item is broken or sold, a new one can have its name, even on the same day if that was
recorded first:

    whose broke TV --on 2025-02-01
    whose buy TV 400 --paid-by Cem --on 2025-02-03

The new TV takes nothing over from the old one, not even its opt-outs, and `shares` lists each by
itself. A name means the latest item bought under it by the command's day, so a repair that's dated
2024 is still for the old TV. A replacement is refused if it would leave an opt-out of the new TV
with the old one, unless a move replaces a move with `--afresh`.

An opt-out or opt-in is refused if its item is already broken or sold. So if a newcomer's move is
recorded before that day's purchase, leave them out with the purchase's `--without`.

There's one limit. The book can't know which TV someone meant, so an opt-out or opt-in is for the
one that was in the flat on its day. A purchase that's recorded late, or moved to an earlier day,
therefore does take over those that come after it, and such an opt-in overrides its `--without`. A
warning on standard error names each such entry. If one wasn't meant for the new TV, retract it or
replace it, with `--afresh` if it's a move. To give an opt-out or opt-in a day before the old TV
broke, retract it and record it again.

### Giving up the flat
If you leave on different days, each move makes those who are left buy the leaver out. So first
offer your things for sale. Their owners then keep their shares, whoever moves. Move out, and record
each sale when it happens. In the flat of the first four commands above:

    whose offer "washing machine" --on 2025-09-01
    whose offer TV --on 2025-09-01
    whose move --out Anna --on 2025-09-15
    whose move --out Ben --out Cem --out Emil --on 2025-09-30
    whose sell TV --to Ben --on 2025-09-30
    whose sell "washing machine" 200 --received-by Emil --on 2025-10-04

Ben takes the TV along at its value. An outsider buys the washing machine, and Emil hands on the
money. The owners get equal parts of each price. A sale or an offer undoes that day's buy-ins and
payouts for the item, so it can be typed before or after the day's moves, once whoever it names has
moved in. An item on offer can't be repaired. To keep it after all, retract the offer.

### Names and exit codes
A name means one person. A newcomer with the name of someone who left is taken for them, and gets
their opt-outs and corrections, so give a second Dora a name such as "Dora K". A move that brings
back a name warns of this on standard error, and is still recorded. Changing rooms within one `move`
gives no warning.

Replacing the newcomer's move with another name changes only that move. Whatever she has paid or
been paid as "Dora" stays with the first Dora, and so does a `--paid-by Dora` or a `--without Dora`
that was meant for her. The correction may then send money to the wrong person. So a warning lists
her paid settlements, and the entries that name her, from the move's day on. Check them before
sending money: replace those entries, and settle among yourselves what's marked as paid, since that
can't be changed. There's no such warning if you retract the move and record it again.

`whose COMMAND --help` lists the options, and NOTES.md has the finer rules. The exit code is 1 if an
entry is refused, 2 for a wrong command line or a book that can't be read or saved, and 3 if the
command was carried out but its output was lost.

## What's proved
**Shares**
- No two items that are in the flat at the same time have the same name.
- A new item starts out shared by just the residents whom its own purchase doesn't leave out, even
  if its name was used before.
- An item always has an owner. Its shares add up to the whole, and their cents to its value, and no
  share is more than a cent above another.
- After every event, an item's owners are just the residents who haven't opted out of it, if there
  are any, unless it's on offer, sold or broken.
- If an item is sold, offered or left with no resident who wants it, its latest buy-ins and payouts
  are undone to the cent, and it goes back to those who owned it before them. How far back that goes
  is only tested: to the start of the day, or to that day's latest purchase, repair or breakage of
  it.
- A sale then gives those owners exactly its price, in equal parts with the odd cents first, and
  charges all of it to the person it names. The price is the typed one, or else the day's value.
- An item on offer keeps its owners, and nobody pays or gets a cent for it, until it's sold or
  broken.
- Nothing that happens after an item is sold or broken changes it, or makes anyone pay or get a cent
  for it, not even a purchase under its name. A receipt from before then still can. It's only tested
  that such a purchase also leaves alone what was due for the old item earlier.
- What was paid for an item loses its value in a straight line, rounded down to the cent. What a
  purchase, a repair or a breakage does to the value is only tested.
- If an item changes hands and has as many owners as before, those who keep their share neither pay
  nor get a cent for that.

**Settlements**
- Each settlement's lines sum to zero cents. Its payments give each person exactly what their lines
  come to, there are fewer of them than people, and nobody both pays and is paid.
- After each entry, however late, every person's settlements add up to what replaying the whole
  history gives them. Withdrawn settlements don't count. The new one has payments only for people
  whose total would be wrong without it. That the replay's amounts are fair, such as the price of a
  buy-in or each person's part of a bill, is only tested.
- The history that's replayed has each event that isn't cancelled, once, in order of date. Those of
  one day are in the order they were recorded in, with a replacement in the old entry's place.

**Opt-outs**
- Taken together, the settlements that aren't withdrawn charge someone for an item only on a day
  when they lived here and weren't opted out of it. Part of the day is enough, so they can still be
  charged on the day they leave or opt out. The exception is a sale's price, which is owed by a
  buyer who hasn't opted out, or by whoever received the money.
- A new settlement keeps to the same rule, except that it can take back what earlier ones gave
  someone. Such a line is marked as taken back or undone.
- A new purchase can only leave out people who move in at some time, and no later entry can make
  one of them disappear from the history, as by respelling their name.
- A purchase or a move that replaces one of its own kind keeps all of that one's opt-outs, unless
  the command says `--afresh`. Those that a move keeps never pass to an earlier item of that name.
  What else is kept is only tested.
- A new entry never opts out of or into an item that's broken or sold at its place in the history,
  unless it's a move, and the move that it replaces had that opt-out. It's only tested that even
  that one is refused if it's typed again.
- No replacement or retraction passes another entry's opt-out to an earlier item of that name, or
  another entry's opt-in to any other item.
- A replacement that repeats the old entry's opt-out or opt-in never has it for an earlier item of
  that name, unless a move replaces a move with `--afresh`.
- If an entry passes another's opt-out or opt-in to a new item, it has a warning that names the
  other. It's only tested that this is printed, and that no other entry is named.

If a name has been used again, these rules take an opt-out or opt-in to be for the latest item of
that name at its place in the history, which may not be the one you meant.

**The book**
- Adding an entry or marking a payment never alters an earlier settlement's lines or payments,
  unmarks a payment, withdraws a settlement that has a paid payment, or restores a withdrawn one.
- An entry can only cancel an event that still counts. It withdraws that one's settlement if none of
  it is paid, and touches no other.
- `paid` marks the payment that it's given, or all of that settlement's, and no other. It's refused
  only if there's no such payment or the settlement was withdrawn.
- The bytes that are saved read back as the same book, and one function does all the saving. It's
  only tested that it starts from the book that's there, and that the bytes reach the disk.

Apart from the kept opt-outs, these proofs don't cover reading the command line, such as taking "tv"
and "TV" for one name. Nor do they cover the printed text, or say that every possible entry is
accepted.

## What's only tested
On generated histories, entered in any order, against a separate model that charges each day's loss
of value to that day's owners. They have up to five people, two names for items and ten days of
events.
- Just the possible entries are accepted.
- Everyone pays exactly what's fair if nothing rounds, and otherwise is off by no more than the odd
  cents of their own bills and trades.
- A day on which everyone leaves changes nobody's total or share, however it's typed.
- If a day has only moves and one sale or offer, everyone's total and share is the same wherever
  that's typed among the moves.
- A typed price goes to the owners to the cent, whatever is entered afterward.
- Buying under an old name changes nothing that anyone pays or gets for the old item.
- A late purchase or repair has lines only for that item, and only for its payers, those who bear it
  and those who have owned what it paid for, or bought that at its value.
- The payments that are printed are the book's, and the lines under each add up to it. Each line's
  amount is what its words say, to within odd cents.

By examples, and by simulation:
- The command line, the spelling of names, the rooms and the rest of the printed text.
- What a replacement keeps, on generated runs of up to four replacements.
- Whom a move warns about, on generated runs of up to twelve moves and retractions.
- What's listed when a namesake is renamed, also on generated histories.
- That a crash or a power cut leaves the old book or the new one, and that commands run at once
  lose nothing.
- That every command stays quick on twenty years of entries, with corrections of 100,000 lines.

## What's checked as it runs
Whenever the book is read, it's refused with exit code 2, and left as it is, unless:
- each settlement sums to zero, and its payments are positive, go from someone who owes to someone
  who is owed, and give each person what their lines come to
- each paid mark is for a payment that exists
- each cancellation is of an earlier event that still counted, and the withdrawn settlements are
  just those that were cancelled with nothing paid

The lines aren't checked against the events. If a price is changed by hand, the next entry's
settlement makes up the difference, so use `--replaces` instead. Arithmetic is checked too, and an
overflow would stop the command before it saved anything.
