# Reviews

## 2027-01-09, at e9feec9
I tried the built program on names that are used again, with late, replaced and retracted entries,
and on odd prices, dates, lifespans, entry numbers and names. I gave it books that were empty, cut
short, foreign, linked, piped in or changed by hand, a full disk for its output, and histories of up
to twenty years. In 1,500 random books of 130 commands each, nothing panicked, no settlement
changed, each payment's lines added up, and everyone's total was that of the same events in order of
date.

I found four bugs. The first three begin with this book:

    whose move --on 2024-01-01 --in Anna=1 --in Ben=2
    whose buy TV 300 --paid-by Anna --on 2024-01-01

### 1. An opt-in for the old TV charges someone for a new one that was bought without them
    whose opt-out Ben TV --on 2024-01-01
    whose opt-in Ben TV --on 2025-03-01
    whose broke TV --on 2025-02-01
    whose buy TV 900 --paid-by Anna --without Ben --on 2025-02-03

**Right:** Ben pays nothing for the new TV. When he opted in, the book had one TV, and it was in
use. The ticket says that a name gets its meaning "when a command is typed", and that the new item
"takes nothing over from the old item". SPEC.md says that nobody is charged for an item they opted
out of.

**Seen:** the entry is headed "without Ben", and says "Ben pays Anna 443.59 €", with exit code 0.
Without `--without Ben`, the purchase is refused: "Ben already shares TV on 2025-03-01".

An opt-out passes to the new TV too. With `opt-out Ben TV --on 2025-03-01` in place of the first two
commands, and no `--without`, Ben pays 6.41 € and not 450.00 €. With `--without Ben`, the purchase
is refused: "Ben has already opted out of TV on 2025-03-01".

NOTES.md has this as its open question, and a test expects the opt-out to pass on. I count it as a
bug because the ticket answers the question, and so does README.md: "not even its opt-outs".

### 2. An opt-out that's added by a replacement on the new TV's day does nothing
    whose broke TV --on 2025-02-01
    whose move --in Emil=3 --on 2025-03-01
    whose buy TV 900 --paid-by Anna --on 2025-03-01
    whose move --in Emil=3 --opt-out Emil=TV --replaces 4

**Right:** Emil is let off the new TV, or else the command is refused, as it is if the purchase is
the first of its name. It was typed after the purchase and has its day, so by the ticket and
README.md, "TV" is the new one. NOTES.md keeps the old meaning only for "entries that were recorded
before that purchase".

**Seen:** "Emil opts out of TV, in place of entry 4" and "Nothing to pay.", with exit code 0 and no
warning. `owed` still says "Emil pays Anna 300.00 €", and `shares` gives him 1/3 of the new TV. An
earlier `opt-out` that's moved to the purchase's day by `--replaces` has no effect on it either.

### 3. Putting an opt-out's day right can leave it with the old TV
    whose broke TV --on 2025-02-01
    whose buy TV 900 --paid-by Anna --on 2025-02-03
    whose opt-out Ben TV --on 2025-02-04
    whose paid 5
    whose opt-out Ben TV --on 2025-02-02 --replaces 5

**Right:** it's refused. README.md says "A replacement is refused if it would leave an opt-out of
the new TV with the old one", and that's what happens if the opt-out is part of a `move`. The
ticket's rule on names does allow what the program does, so the owner could change README.md
instead.

**Seen:** the entry is headed "Ben opts out of TV", and says "Ben pays Anna 449.75 €", with exit
code 0. Ben owns half of the new TV again.

### 4. After one large correction, every command takes a minute or more, for good
This is a flat of eight for twenty years, in which a room stands empty for two weeks at each change.
Then a lodger from its first year turns out to be missing.

    whose move --on 2005-01-01 $(for n in 0 1 2 3 4 5 6 7; do echo "--in P$n=$n"; done)
    n=0
    for y in $(seq 2005 2024); do for m in 02 05 08 11; do
      whose move --out P$n --on $y-$m-01
      whose move --in P$((n + 8))=$((n % 8)) --on $y-$m-15
      for i in a b; do whose buy $i$n $((40 + n * 7)) --paid-by P$((n + 8)) --on $y-$m-20; done
      n=$((n + 1))
    done; done
    whose move --in Zoe=attic --on 2005-03-01
    whose move --out Zoe --on 2005-09-01
    whose owed

**Right:** a few seconds at most. There are 323 entries, and working out Zoe's move in takes under
3 s.

**Seen:** `owed` took 0.06 s before Zoe's moves. Her move out took 52 s, and then `owed` took 102 s
and `paid 4` took 97 s. Retracting doesn't help: after just her move in and `retract 322`, `log`
took 63 s. So one mistyped year is enough. After just such a move in, `owed` took 25 s for eight
people and fifteen years, 2.6 s for six and ten, and 0.1 s for four and ten.

### For the owner to decide
These look deliberate, but could cost someone money or leave them stuck. I saw each of them.
- An opt-out that's dated between the two TVs is accepted without a word, though it can only be for
  the broken one. Emil moves in on February 2 with `--opt-out Emil=TV`, and is charged 300.00 € for
  the TV of February 3. Should it warn?
- If that move's day is then put right to February 4, the opt-out that it keeps is for the new TV,
  and the others each pay 150.00 € more.
- A forgotten TV can't be recorded under its name once a later one is in the book. Its purchase is
  refused until its breakage is there, and its breakage until its purchase is. It needs another
  name.
- If a price is changed by hand in flat.json, the book is read without a word, and the next entry
  bills the difference, even if that entry has nothing to do with it.

## 2027-01-09, a second look, at 67678f4
I found no new bug. The code hasn't changed since the review above, so its four are still open.
Bug 4 is in a release too: there, Zoe's move out took 45 s, and `owed` then took 85 s.

I looked where that review didn't:
- **Sales, offers and crowded days.** I gave 1,000 random books 110 commands each, on just six days,
  and compared them with a model in exact fractions that I wrote for this review. After each of the
  17,219 accepted entries, what had been paid plus what `owed` listed was right to within odd cents,
  and `shares` had the right owners and values. They agreed on what's refused, apart from the rule
  on passing opt-outs to another item, which the model lacks. Replacements kept nothing.
- **Upgrades.** I read 900 random books that three earlier commits had saved. None was refused, and
  `log` and `owed` were unchanged. Nine from the oldest had a buy-in or payout undone, as NOTES.md
  allows.
- **Saving.** No entry was lost by 120 commands at once, some through links, by 30 that started one
  book at once, by 300 that were sent a signal at a random moment, or by closed output streams.
- **The rest.** Missing, empty and extra arguments, time zones, and names in Persian and emoji. With
  15 people, 240 items and ten years, no command that I timed took more than 0.6 s.

### For the owner to decide
These follow from README.md or NOTES.md, but could cost someone money or leave them stuck. I saw
each of them. They begin with this book:

    whose move --on 2024-01-01 --in Anna=1 --in Ben=2
    whose buy TV 300 --paid-by Anna --on 2024-01-01
    whose paid 2

- **Renaming a namesake sends money to the wrong person.** Ben leaves on 2024-06-01, and another Ben
  moves in on 2025-01-01. He pays his buy-in, and buys a sofa for 400 €. Only then is his move
  replaced with "Ben K", as the warning advised. The correction says "Ben K pays Ben 319.95 €",
  though the first Ben paid for none of that. His buy-in and his `--paid-by` stay with the first
  Ben, and README.md warns only of `--without`. That gap is real too: it charged Ben K 150.00 € for
  a grill that was bought without him. Should there be a way to rename someone from a given move on?
- **A small repair on the last day can decide who bears the loss.** On 2025-01-01, Anna moves out,
  Ben pays 5 € for a repair of the TV, moves out, and sells it to an outsider for 60 €. Typed in
  that order, Ben owes Anna 119.95 €, since the repair keeps her payout from being undone. With the
  repair typed first, he owes 27.50 €. "Giving up the flat" in README.md doesn't give this limit.
- **A replacement can come before a move that was recorded before it.** This is bug 2's rule, with
  no name used again. Record a repair for 100 € on 2024-05-01, then `move --out Ben --in Emil=2 --on
  2024-06-01`, and then put the repair's day right to June 1. Ben pays 50.00 €, though Emil would if
  it were retracted and recorded again. A replacement with `--paid-by Emil` or `--to Emil` is
  refused with "Emil hasn't moved in by 2024-06-01", which is untrue and doesn't say what to do.
- **A forgotten sublet can't be recorded once the tenant's last move out is in the book.** After
  `move --out Ben --in Emil=2 --on 2026-01-01`, both Ben's handing his room to Zoe in 2024 and her
  handing it back are refused, each for want of the other. It works if the later move is retracted
  and recorded again, but no message says so.
- **A leaver can't be blamed for damage on their moving day once the move is recorded.** `broke TV
  --fault Ben` is refused with "Ben doesn't live here", and so is such a repair. It needs another
  date.
