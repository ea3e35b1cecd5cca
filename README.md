# Who Owns the Washing Machine

`whose` is a command for people who share a flat and buy things together. You record purchases,
repairs, breakages, sales and moves. It remembers who owns how much of each thing, and whenever
someone moves in or out, it prints who pays whom, item by item.

Everyone who lives in the flat owns an equal share of each item, unless they opt out of it. An
item's value falls in a straight line to nothing, over five years unless `--lasts` says otherwise.
Shares change hands at the value of the day.

## Settling a move
Build the program with `stet release -o out/whose`, and put out/ on your PATH. It keeps its records,
the *book*, in flat.json in the current folder, or in the file that `--file` names. The examples on
this page tell one story, so you can run them in order in an empty folder.

Four people move in and buy two things, and later Emil takes Dora's room. Neither Dora nor Emil
wants a share of the TV.

    whose move --on 2022-10-01 --in Anna=1 --in Ben=2 --in Cem=3 --in Dora=4
    whose buy "washing machine" 480 --paid-by Anna --lasts 8y --on 2022-10-05
    whose buy TV 300 --paid-by Ben --without Dora --on 2023-01-10
    whose move --on 2024-04-01 --out Dora --in Emil=4 --opt-out Emil=TV

The last of those prints:

    Entry 4, 2024-04-01: Dora moves out, Emil moves into room 4, Emil opts out of TV

    Settlement 4
      1. Emil pays Dora 97.65 €
           washing machine  97.65  Emil buys 1/4 of its value of 390.63

Each of these commands adds a numbered *entry* to the book, and its *settlement* is the list of
payments that it calls for. Name the leaver and the newcomer in one `move` if they change on the
same day, so that one pays the other directly. Without `--on`, the day is today.

| To | Run |
|-|-|
| see the payments that are still open | `whose owed` |
| mark settlement 4 as paid | `whose paid 4` |
| mark just the first payment of settlement 2 | `whose paid 2 1` |
| see who owns how much of each item | `whose shares` |
| list the entries | `whose log` |
| print a settlement again | `whose show 4` |

## Recording everything else
You can record things late. An earlier settlement's payments never change, so the new entry makes a
*correction* among the people it concerned.

| To | Run |
|-|-|
| record a receipt that was found later | `whose repair "washing machine" 80 --paid-by Dora --on 2023-06-01` |
| record a repair that adds value, by giving it a lifespan | `whose repair "washing machine" 150 --paid-by Cem --lasts 3y --on 2024-06-01` |
| leave a room empty, so that those who stay buy the share | `whose move --out Cem --on 2024-09-30` |
| give up a share | `whose opt-out Anna TV --on 2024-10-01` |
| take a share after all | `whose opt-in Emil TV --on 2024-10-01` |
| charge a repair to whoever did the damage | `whose repair TV 40 --paid-by Ben --fault Emil --on 2024-11-01` |
| write an item off (with `--fault`, the culprit pays the owners) | `whose broke TV --on 2025-02-01` |
| buy another under the same name | `whose buy TV 400 --paid-by Anna --on 2025-02-03` |
| put the price of entry 2 right | `whose buy "washing machine" 499,90 --paid-by Anna --replaces 2` |
| cancel entry 5 | `whose retract 5` |

`whose COMMAND --help` lists a command's options. The exit code is 1 if an entry is refused, 2 for a
wrong command line or a book that can't be read or saved, and 3 if the command was carried out but
its output was lost.

### Giving up the flat
If you leave on different days, each move makes those who are left buy the leaver out. So first
offer your things for sale. Their owners then keep their shares, whoever moves. Move out, and record
each sale when it happens:

    whose offer "washing machine" --on 2025-09-01
    whose offer TV --on 2025-09-01
    whose move --out Anna --on 2025-09-15
    whose move --out Ben --out Emil --on 2025-09-30
    whose sell TV --to Ben --on 2025-09-30
    whose sell "washing machine" 200 --received-by Emil --on 2025-10-04

Ben takes the TV along at its value, since no price is typed. An outsider buys the washing machine,
and Emil hands on the money. The owners get equal parts of each price. An item can also be sold
without being offered first. One that's on offer can't be repaired, and to keep it after all, you
retract the offer.

## The fine points
NOTES.md has the rules that this page leaves out.

### Putting an entry right
An entry with `--replaces` keeps the old one's day, unless `--on` is typed. A purchase, move, repair
or breakage that replaces one of its own kind also keeps its `--without` names and `--opt-out`
pairs, and its `--lasts` or `--fault` unless either is typed. To keep only the day, add `--afresh`.

### Several things on one day
A day's entries count in the order they were recorded in. If an item is sold, offered or left with
no resident who wants it, a correction undoes that day's buy-ins and payouts for it, and it goes
back to those who owned it before them. So a sale or an offer can be typed before or after the day's
moves, once whoever it names has moved in. The owners of an unwanted item wait for a buyer.

### Using an item's name again
Once an item is broken or sold, a new one can have its name, even on the same day if that was
recorded first. The new TV above takes nothing over from the old one, not even its opt-outs, and
`shares` lists each by itself. A name means the latest item bought under it by the command's day, so
a repair that's dated 2024 is still for the old TV.

An opt-out or opt-in is refused if its item is already broken or sold. So if a newcomer's move is
recorded before that day's purchase, leave them out with the purchase's `--without`. A replacement
is refused if it would leave an opt-out of the new TV with the old one, unless a move replaces a
move with `--afresh`. To give an opt-out or opt-in a day before the old TV broke, retract it and
record it again.

The book can't know which TV someone meant. A purchase that's recorded late, or moved to an earlier
day, therefore takes over the opt-outs and opt-ins that come after it, and such an opt-in overrides
its `--without`. A warning on standard error names each such entry. If one wasn't meant for the new
TV, retract it or replace it, with `--afresh` if it's a move.

### Two people with one name
A name means one person. A newcomer with the name of someone who left is taken for them, and gets
their opt-outs and corrections, so give a second Dora a name such as "Dora K". A move that brings
back a name warns of this on standard error, and is still recorded. Changing rooms within one `move`
gives no warning.

Replacing the newcomer's move with another name changes only that move. Whatever she has paid or
been paid as "Dora" stays with the first Dora, and so does a `--paid-by Dora` or a `--without Dora`
that was meant for her. The correction may then send money to the wrong person. So a warning lists
her paid settlements, and the entries that name her, from the move's day on. Check them before
sending money: replace those entries, and settle among yourselves what's marked as paid, since that
can't be changed. There's no such warning if you retract the move and record it again.

### Limits, and the way round each
- A repair that's typed between a day's moves keeps the earlier payouts for that item from being
  undone. Type the repair first.
- A replacement has the old entry's place among its day's entries. So it can come before a move that
  is already recorded, and be refused with "Emil hasn't moved in". Retract the entry and record it
  again.
- A forgotten sublet is refused once the tenant's later move out is in the book. Retract that move
  first, record the sublet, and then record the move again.
- A forgotten item can't be recorded under its name if a later one already has it. Give it another
  name.
- `--fault` can't name a leaver on their moving day once the move is recorded. Date the damage the
  day before.

## What's proved
The program is written in Stet, whose compiler proves the statements below for every book and every
entry that's accepted. They are about the sums and the book. They don't cover the printed text, or
reading the command line, such as taking "tv" and "TV" for one name. Nor do they promise that every
sensible entry is accepted.

**The shares add up.** An item always has an owner. Its shares make up the whole, their cents come
to its value, and no share is more than a cent above another. Its owners are just the residents who
haven't opted out of it, if there are any, unless it's on offer, sold or broken. What was paid for
it loses its value in a straight line, rounded down to the cent. If it changes hands and has as many
owners as before, those who keep their share neither pay nor get a cent for that.

**Each settlement comes out even.** Its lines sum to zero cents, and its payments give each person
exactly what their lines come to. There are fewer payments than people, and nobody both pays and is
paid.

**Late entries are made up for.** After each entry, everyone's settlements that aren't withdrawn add
up to what they get from going through the whole history again. That takes each event that isn't
cancelled once, by date, and a day's in the order they were recorded in, with a replacement in the
old entry's place. The new settlement has payments only for people whose total would be wrong
without it. That the amounts themselves are fair is only tested.

**A paid settlement never changes.** No entry alters an earlier settlement's lines or payments, and
a payment that's marked as paid stays so. Cancelling an entry withdraws its settlement for good, but
only if none of it is paid, and touches no other. Only an event that still counts can be cancelled.
`paid` marks just what you name, and is refused only if that doesn't exist or was withdrawn. The
bytes that are saved read back as the same book, and one function does all the saving.

**Nobody is charged for an item they opted out of.** Taken together, the settlements that aren't
withdrawn charge you for an item only on a day when you lived here and weren't opted out of it. Part
of the day is enough, so you can still be charged on the day you leave or opt out. The exception is
a sale's price, which is owed by a buyer who hasn't opted out, or by whoever received the money. A
new settlement keeps to the same rule, except that it can take back what earlier ones gave you, in a
line that's marked as such.

**These rules protect an opt-out.** If a name has been used again, "the item" here and above is the
latest of that name at the entry's place in the history, which may not be the one you meant.
- A new purchase can only leave out people who move in at some time, and no later entry can make one
  of them disappear from the history, as by respelling their name.
- A purchase or a move that replaces one of its own kind keeps all of that one's opt-outs, unless
  the command says `--afresh`. This much of the command line is covered.
- A new entry never opts out of or into an item that's already broken or sold, except that a move
  can have such an opt-out if the move that it replaces had it.
- An opt-out or opt-in that both an entry and its replacement have never goes back to an earlier
  item, unless a move replaces a move with `--afresh`.
- No replacement or retraction passes another entry's opt-out to an earlier item, or its opt-in to
  any other.
- If an entry passes another's opt-out or opt-in to a new item, it has a warning that names the
  other.

**A sale pays the owners its price.** If an item is sold, offered or left with no resident who wants
it, its latest buy-ins and payouts are undone to the cent, and it goes back to those who owned it
before them. A sale then gives them exactly its price, in equal parts with the odd cents first, and
charges all of it to the person it names. The price is the typed one, or else the day's value. While
an item is on offer it keeps its owners, and nobody pays or gets a cent for it.

**What's gone stays gone.** Nothing that happens after an item is sold or broken changes it, or
makes anyone pay or get a cent for it, though a receipt from before then still can. No two items in
the flat have the same name at once. A new one starts out shared by just the residents whom its own
purchase doesn't leave out.

## What's only tested
The tests in src/model compare the book with a separate model, which charges each day's loss of
value to that day's owners. They use generated histories, entered in any order, with up to five
people, two names for items and ten days of events. They check these things:
- Just the possible entries are accepted.
- Everyone pays exactly what's fair if nothing rounds, and otherwise is off by no more than the odd
  cents of their own bills and trades. That covers the price of a buy-in, each person's part of a
  bill, and what a purchase, a repair or a breakage does to an item's value.
- Buy-ins and payouts are undone back to the start of the day, or to that day's latest purchase,
  repair or breakage of the item.
- A day on which everyone leaves changes nobody's total or share, however it's typed.
- If a day has only moves and one sale or offer, everyone's total and share is the same wherever
  that's typed among the moves.
- A typed price goes to the owners to the cent, whatever is entered afterward.
- Buying under an old name changes nothing that was due for the old item earlier.
- A late purchase or repair has lines only for that item, and only for its payers, those who bear it
  and those who have owned what it paid for, or bought that at its value.
- The warnings about a purchase that takes opt-outs over, or a renamed namesake, list just the right
  entries.
- The payments that are printed are the book's, and the lines under each add up to it. Each line's
  amount is what its words say, to within odd cents.

The tests in src/main.tests and src/commands run whole commands on a simulated machine, and the
scripts in test/ run the built program. They check the rest:
- The command line, the spelling of names, the rooms, the warnings and the other printed text are as
  described, and the examples on this page run as shown.
- A replacement keeps the day, the lifespan and the culprit, over up to four replacements in a row.
  An opt-out of an item that's gone can be kept, but is refused if it's typed again.
- A move warns about just the right people, over up to twelve moves and retractions.
- Saving starts from the book that's there. A crash or a power cut leaves the old book or the new
  one, and commands that run at once lose nothing.
- Every command stays quick on twenty years of entries, with corrections of 100,000 lines.

`stet prove --thorough` checks the proofs, and `stet test --thorough --scripts` runs the tests.

## What's checked as it runs
A book is checked whenever it's read. If one of these doesn't hold, it's refused with exit code 2,
and left as it is:
- Each settlement sums to zero. Its payments are positive, go from someone who owes to someone who
  is owed, and give each person what their lines come to.
- Each paid mark is for a payment that exists.
- Each cancellation is of an earlier event that still counted, and the withdrawn settlements are
  just those that were cancelled with nothing paid.

The lines aren't checked against the events. If a price or a name is changed by hand, the next
entry's settlement makes up the difference, so use `--replaces` instead. Arithmetic is checked too,
and an overflow would stop the command before it saved anything.
