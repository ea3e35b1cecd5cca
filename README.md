# Who Owns the Washing Machine

`whose` keeps flatmates' shares in what they bought together. Record purchases, repairs, breakages
and moves, and it prints who pays whom, item by item.

Everyone who lives in the flat owns an equal share of each item, unless they opt out of it. An item's
value falls in a straight line to nothing, and shares change hands at the value of the day.

## Using it
Build it with `stet release -o out/whose`, and put out/ on your PATH. The book is flat.json in the
current folder, or the file that `--file` names.

    whose move --on 2022-10-01 --in Anna=1 --in Ben=2 --in Cem=3 --in Dora=4
    whose buy "washing machine" 480 --paid-by Anna --lasts 8y --on 2022-10-05
    whose buy TV 300 --paid-by Ben --without Dora --on 2023-01-10
    whose move --on 2024-04-01 --out Dora --in Emil=4 --opt-out Emil=TV

The last of those prints:

    Entry 4, 2024-04-01: Dora moves out, Emil moves into room 4, Emil opts out of TV

    Settlement 4
      1. Emil pays Dora 97.65 €
           washing machine  97.65  Emil buys 1/4 of its value of 390.63

Name the leaver and the newcomer in one `move` if they change on the same day, so that one pays the
other directly. Without `--on`, the day is today. Some more, in the same flat:

| To | Run |
|-|-|
| mark settlement 4 as paid, or just its payment 1 | `whose paid 4` or `whose paid 4 1` |
| record a receipt found later, which makes a correction | `whose repair "washing machine" 80 --paid-by Dora --on 2023-06-01` |
| record a repair that adds value | `whose repair "washing machine" 150 --paid-by Cem --lasts 3y --on 2024-06-01` |
| leave a room empty: those who stay buy the share | `whose move --out Cem --on 2024-09-30` |
| give up a share, or take one after all | `whose opt-out Anna TV --on 2024-10-01` or `whose opt-in Emil TV --on 2024-10-01` |
| charge a repair to whoever did the damage | `whose repair TV 40 --paid-by Ben --fault Emil --on 2024-11-01` |
| write an item off (with `--fault`, the culprit pays the owners) | `whose broke TV --on 2025-02-01` |
| put entry 2 right, or cancel entry 5 | `whose buy "washing machine" 499,90 --paid-by Anna --lasts 8y --replaces 2` or `whose retract 5` |
| see the open payments, the shares, the entries or one settlement | `whose owed`, `whose shares`, `whose log` or `whose show 4` |

`whose COMMAND --help` lists the options, and NOTES.md has the finer rules. The exit code is 1 if an
entry is refused, 2 for a wrong command line or a book that can't be read or saved, and 3 if the
command was carried out but its output was lost.

## What's proved
- An item always has an owner. Its shares add up to the whole, and their cents to its value.
- Each settlement's lines sum to zero cents. Its payments give each person exactly what their lines
  come to, there are fewer of them than people, and nobody both pays and is paid.
- No event charges someone for an item that they're opted out of at that point in the history, and an
  opt-out lasts until they opt in. Putting events in order of date is only tested.
- No change to a book alters an earlier settlement's lines or payments, unmarks a payment, or
  withdraws a settlement that has a paid payment. Saving and loading the book are only tested.
- After each entry, however late, every person's settlements add up to what replaying the whole
  history gives them, and the new one has payments only for people whose total changed. That the
  replay's amounts are fair is only tested.

## What's only tested
- The amounts and the refusals, against a separate model that charges each day's loss of value to
  that day's owners, on generated histories that are entered in any order.
- That a late receipt concerns only its payer and the item's owners.
- The command line and the printed text, including that the lines under a payment add up to it.
- That a crash or a power cut leaves the old book or the new one, and that commands run at once
  lose nothing.

That each saved settlement sums to zero is also checked whenever the book is read. Arithmetic is
checked as it runs, and an overflow would stop the command before it saved anything.
