# Reviews

## 2027-01-09, at e9feec9
I tried the built program on names that are used again, with late, replaced and retracted entries,
and on odd prices, dates, lifespans, entry numbers and names. I gave it books that were empty, cut
short, foreign, linked, piped in or changed by hand, a full disk for its output, and histories of up
to twenty years. In 1,500 random books of 130 commands each, nothing panicked, no settlement
changed, each payment's lines added up, and everyone's total was that of the same events in order of
date.

I found four bugs. The first three begin with this book:

    whose move --on 2024-01-01 --in Anna=1 --in Ben=2
    whose buy TV 300 --paid-by Anna --on 2024-01-01

### 1. An opt-in for the old TV charges someone for a new one that was bought without them
    whose opt-out Ben TV --on 2024-01-01
    whose opt-in Ben TV --on 2025-03-01
    whose broke TV --on 2025-02-01
    whose buy TV 900 --paid-by Anna --without Ben --on 2025-02-03

**Right:** Ben pays nothing for the new TV. When he opted in, the book had one TV, and it was in
use. The ticket says that a name gets its meaning "when a command is typed", and that the new item
"takes nothing over from the old item". SPEC.md says that nobody is charged for an item they opted
out of.

**Seen:** the entry is headed "without Ben", and says "Ben pays Anna 443.59 €", with exit code 0.
Without `--without Ben`, the purchase is refused: "Ben already shares TV on 2025-03-01".

An opt-out passes to the new TV too. With `opt-out Ben TV --on 2025-03-01` in place of the first two
commands, and no `--without`, Ben pays 6.41 € and not 450.00 €. With `--without Ben`, the purchase
is refused: "Ben has already opted out of TV on 2025-03-01".

NOTES.md has this as its open question, and a test expects the opt-out to pass on. I count it as a
bug because the ticket answers the question, and so does README.md: "not even its opt-outs".

### 2. An opt-out that's added by a replacement on the new TV's day does nothing
    whose broke TV --on 2025-02-01
    whose move --in Emil=3 --on 2025-03-01
    whose buy TV 900 --paid-by Anna --on 2025-03-01
    whose move --in Emil=3 --opt-out Emil=TV --replaces 4

**Right:** Emil is let off the new TV, or else the command is refused, as it is if the purchase is
the first of its name. It was typed after the purchase and has its day, so by the ticket and
README.md, "TV" is the new one. NOTES.md keeps the old meaning only for "entries that were recorded
before that purchase".

**Seen:** "Emil opts out of TV, in place of entry 4" and "Nothing to pay.", with exit code 0 and no
warning. `owed` still says "Emil pays Anna 300.00 €", and `shares` gives him 1/3 of the new TV. An
earlier `opt-out` that's moved to the purchase's day by `--replaces` has no effect on it either.

### 3. Putting an opt-out's day right can leave it with the old TV
    whose broke TV --on 2025-02-01
    whose buy TV 900 --paid-by Anna --on 2025-02-03
    whose opt-out Ben TV --on 2025-02-04
    whose paid 5
    whose opt-out Ben TV --on 2025-02-02 --replaces 5

**Right:** it's refused. README.md says "A replacement is refused if it would leave an opt-out of
the new TV with the old one", and that's what happens if the opt-out is part of a `move`. The
ticket's rule on names does allow what the program does, so the owner could change README.md
instead.

**Seen:** the entry is headed "Ben opts out of TV", and says "Ben pays Anna 449.75 €", with exit
code 0. Ben owns half of the new TV again.

### 4. After one large correction, every command takes a minute or more, for good
This is a flat of eight for twenty years, in which a room stands empty for two weeks at each change.
Then a lodger from its first year turns out to be missing.

    whose move --on 2005-01-01 $(for n in 0 1 2 3 4 5 6 7; do echo "--in P$n=$n"; done)
    n=0
    for y in $(seq 2005 2024); do for m in 02 05 08 11; do
      whose move --out P$n --on $y-$m-01
      whose move --in P$((n + 8))=$((n % 8)) --on $y-$m-15
      for i in a b; do whose buy $i$n $((40 + n * 7)) --paid-by P$((n + 8)) --on $y-$m-20; done
      n=$((n + 1))
    done; done
    whose move --in Zoe=attic --on 2005-03-01
    whose move --out Zoe --on 2005-09-01
    whose owed

**Right:** a few seconds at most. There are 323 entries, and working out Zoe's move in takes under
3 s.

**Seen:** `owed` took 0.06 s before Zoe's moves. Her move out took 52 s, and then `owed` took 102 s
and `paid 4` took 97 s. Retracting doesn't help: after just her move in and `retract 322`, `log`
took 63 s. So one mistyped year is enough. After just such a move in, `owed` took 25 s for eight
people and fifteen years, 2.6 s for six and ten, and 0.1 s for four and ten.

### For the owner to decide
These look deliberate, but could cost someone money or leave them stuck. I saw each of them.
- An opt-out that's dated between the two TVs is accepted without a word, though it can only be for
  the broken one. Emil moves in on February 2 with `--opt-out Emil=TV`, and is charged 300.00 € for
  the TV of February 3. Should it warn?
- If that move's day is then put right to February 4, the opt-out that it keeps is for the new TV,
  and the others each pay 150.00 € more.
- A forgotten TV can't be recorded under its name once a later one is in the book. Its purchase is
  refused until its breakage is there, and its breakage until its purchase is. It needs another
  name.
- If a price is changed by hand in flat.json, the book is read without a word, and the next entry
  bills the difference, even if that entry has nothing to do with it.
