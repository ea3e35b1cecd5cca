// Receipts that turn up late, and retractions, and how their lines are worded.
import server/scenarios
import ../main { error_of, output_of, with_flat, with_no_book, with_washer }

with scenarios

test "a repair bill that turns up later is for those who lived here then" {
  with_washer(() => {
    _ = output_of("move --on 2021-10-28 --out Dora --in Emil=4")
    printed = output_of("repair washer 80 --paid-by Cem --on 2021-06-01")
    expect printed.contains("Correction 4") and printed.contains("Dora pays Cem 20.00 €")
    expect not printed.contains("Emil")
  })
}

test "a paid settlement reads the same after a late receipt" {
  with_washer(() => {
    _ = output_of("move --on 2021-10-28 --out Dora --in Emil=4")
    _ = output_of("paid 3")
    before = output_of("show 3")
    _ = output_of("repair washer 200 --paid-by Dora --lasts 2y --on 2021-06-01")
    expect output_of("show 3") == before
    expect output_of("owed").contains("Correction 4\n")
  })
}

test "a receipt that changes what an opt-out paid is a correction" {
  with_washer(() => {
    _ = output_of("opt-out Ben washer --on 2021-10-28")
    expect output_of("repair washer 80 --paid-by Cem --on 2021-06-01").contains("Settlement 4\n")
    expect output_of("repair washer 80 --paid-by Cem --lasts 2y --on 2021-06-01")
      .contains("Correction 5\n")
  })
}

test "retracting an entry withdraws its settlement if nobody has paid" {
  with_washer(() => {
    expect output_of("retract 2") == """
      Entry 3, retracts entry 2

      Settlement 2 is withdrawn, since none of it was marked as paid.
      Anyone who did pay should be given that money back.

      Nothing to pay.
      """
    expect output_of("owed") == "Everything is paid."
    expect output_of("log").contains("(cancelled by entry 3)\n3  retracts entry 2")
    expect error_of("paid 2") == "settlement 2 was withdrawn"
  })
}

test "retracting an entry leaves a partly paid settlement, and corrects it" {
  with_washer(() => {
    _ = output_of("paid 2 1")
    expect output_of("retract 2").contains("""
      Correction 3
        1. Anna pays Ben 121.75 €
             washer  121.75  taken back: Ben bears 1/4 of the 487.00 purchase on 2021-01-01
      """)
    expect output_of("owed").starts_with("Settlement 2 (partly paid)\n  2. Cem pays Anna 121.75 €")
  })
}

test "an entry can be retracted once, if no other depends on it" {
  with_washer(() => {
    expect error_of("retract 1")
      == "that doesn't fit with entry 2: Anna hasn't moved in by 2021-01-01"
    expect error_of("retract 3") == "there's no entry 3"
    _ = output_of("retract 2")
    expect error_of("retract 2") == "entry 2 was already cancelled by entry 3"
    expect error_of("retract 3").starts_with("entry 3 is a retraction")
  })
}

test "a partly paid opt-in is retracted, and the item then has just its earlier owners" {
  with_no_book(() => {
    _ = output_of("move --on 2021-01-01 --in Anna=1 --in Ben=2 --in Cem=3")
    _ = output_of("buy washer 487 --paid-by Anna --without Cem --lasts 4y --on 2021-01-01")
    expect output_of("opt-in Cem washer --on 2021-10-28") == """
      Entry 3, 2021-10-28: Cem opts into washer

      Settlement 3
        1. Cem pays Anna 64.50 €
             washer  64.50  Anna goes from 1/2 to 1/3 of its value of 387.00
        2. Cem pays Ben 64.50 €
             washer  64.50  Ben goes from 1/2 to 1/3 of its value of 387.00
        In all, Cem pays 129.00 €
             washer  129.00  Cem buys 1/3 of its value of 387.00
      """
    expect output_of("paid 3 1") == "Settlement 3 (partly paid)\n  2. Cem pays Ben 64.50 €"
    expect output_of("retract 3") == """
      Entry 4, retracts entry 3

      Correction 4
        1. Anna pays Cem 64.50 €
             washer  64.50  taken back: Anna goes from 1/2 to 1/3 of its value of 387.00 on 2021-10-28
        2. Ben pays Cem 64.50 €
             washer  64.50  taken back: Ben goes from 1/2 to 1/3 of its value of 387.00 on 2021-10-28
        In all, Cem gets 129.00 €
             washer  129.00  taken back: Cem buys 1/3 of its value of 387.00 on 2021-10-28
      """
    expect output_of("broke washer --fault Ben --on 2021-10-31") == """
      Entry 5, 2021-10-31: washer broken by Ben

      Settlement 5
        1. Ben pays Anna 193.00 €
             washer  -193.00  Ben is owed 1/2 of the 386.00 damage
             washer   386.00  Ben bears all of the 386.00 damage
      """
    expect output_of("owed") == """
      Settlement 2
        1. Ben pays Anna 243.50 €
      Settlement 3 (partly paid)
        2. Cem pays Ben 64.50 €
      Correction 4
        1. Anna pays Cem 64.50 €
        2. Ben pays Cem 64.50 €
      Settlement 5
        1. Ben pays Anna 193.00 €
      """
    expect output_of("log") == """
      1  2021-01-01: Anna moves into room 1, Ben moves into room 2, Cem moves into room 3
      2  2021-01-01: washer bought for 487.00 €, paid by Anna, to last until 2025-01-01, without Cem
      3  2021-10-28: Cem opts into washer (cancelled by entry 4)
      4  retracts entry 3
      5  2021-10-31: washer broken by Ben
      """
  })
}

test "a line says how many like repairs of one day it's for" {
  with_washer(() => {
    for _ in 0..2 {
      _ = output_of("repair washer 40 --paid-by Ben --on 2021-06-01")
    }

    expect output_of("move --on 2021-05-01 --out Dora --in Emil=4")
      .ends_with(" 20.00  Emil bears 1/4 of the 40.00 repair on 2021-06-01 (2 times)")
  })
}

test "a line says how many like trades of one day it's for" {
  with_flat(() => {
    for change in ["--out Anna", "--in Emil=1", "--out Ben", "--in Finn=2"] {
      _ = output_of("move --on 2021-10-28 {change}")
    }

    expect output_of("buy washer 487 --paid-by Anna --lasts 4y --on 2021-01-01")
      .contains(" 64.50  Cem goes from 1/4 to 1/3 of its value of 387.00 on 2021-10-28 (2 times)")
  })
}

test "a line says if it's only for an odd cent" {
  with_flat(() => {
    _ = output_of("buy sofa 100.01 --paid-by Cem --on 2022-06-01")
    expect output_of("move --on 2022-01-01 --out Anna --in Emil=1")
      .contains(" 0.01  Ben bears 1/4 of the 100.01 purchase on 2022-06-01 (odd cents only)")
  })
}

// Correction 3 gives Dora back her part of settlement 2, which is then withdrawn.
test "a line says if it undoes a correction" {
  with_flat(() => {
    _ = output_of("buy TV 400 --paid-by Ben --on 2021-07-01")
    _ = output_of("move --on 2021-06-01 --out Dora --in Emil=4")
    expect output_of("buy TV 440 --paid-by Ben --replaces 2").contains("""
      3. Dora pays Ben 100.00 €
             TV  100.00  correction undone: Dora bears 1/4 of the 400.00 purchase
        4. Emil pays Ben 10.00 €
             TV  -100.00  taken back: Emil bears 1/4 of the 400.00 purchase
      """)
  })
}
