// Purchases, repairs and breakages: who pays, and what they do to the value.
import server/scenarios
import ../main { error_of, output_of, with_flat, with_washer }

with scenarios

test "a purchase is paid back to whoever paid" {
  with_flat(() => {
    expect output_of("buy 'floor lamp' 60,01 --paid-by ben --paid-by Cem --on 2021-03-01") == """
      Entry 2, 2021-03-01: floor lamp bought for 60.01 €, paid by Ben and Cem, to last until 2026-03-01

      Settlement 2
        1. Anna pays Cem 15.01 €
             floor lamp  15.01  Anna bears 1/4 of the 60.01 purchase
        2. Dora pays Ben 15.00 €
             floor lamp  15.00  Dora bears 1/4 of the 60.01 purchase
        In all, Cem gets 15.01 €
             floor lamp   30.01  Cem paid 1/2 of the 60.01 purchase
             floor lamp  -15.00  Cem bears 1/4 of the 60.01 purchase
        In all, Ben gets 15.00 €
             floor lamp   30.00  Ben paid 1/2 of the 60.01 purchase
             floor lamp  -15.00  Ben bears 1/4 of the 60.01 purchase
      """
  })
}

test "a purchase needs a price, a payer and a lifespan that make sense" {
  with_washer(() => {
    expect error_of("buy sofa 1.200 --paid-by Anna", 2).contains("such as 399.90")
    expect error_of("buy sofa 10", 2).contains("--paid-by")
    expect error_of("buy sofa 10 --paid-by Anna --lasts 0y", 2).contains("such as 8y")
    expect error_of("buy sofa 10 --paid-by Anna --lasts {each(9000, 700_000_000_000_000_000)}y")
      == "it can't last beyond the year 9999"
    expect error_of("buy sofa 10 --paid-by Anna --paid-by ANNA") == "Anna is named twice as a payer"
    expect error_of("buy Washer 10 --paid-by Anna").contains("already an item called washer")
  })
}

test "a repair is shared, and adds value only if it has a lifespan" {
  with_washer(() => {
    expect output_of("repair washer 80 --paid-by Cem --on 2021-10-28")
      .contains("In all, Cem gets 60.00 €")
    expect output_of("shares --on 2021-10-28").contains("washer, worth 387.00 €")

    _ = output_of("repair washer 365 --paid-by Cem --lasts 1y --on 2021-10-28")
    expect output_of("shares --on 2021-10-28").contains("washer, worth 752.00 €")
    expect output_of("shares --on 2021-10-31").contains("washer, worth 748.00 €")
  })
}

test "whoever did the damage bears its repair" {
  with_washer(() => {
    expect output_of("repair washer 80 --paid-by Cem --fault Ben --on 2021-10-28") == """
      Entry 3, 2021-10-28: washer repaired for 80.00 €, paid by Cem, after damage by Ben

      Settlement 3
        1. Ben pays Cem 80.00 €
             washer  80.00  Ben bears all of the 80.00 repair
      """
    expect error_of("repair washer 80 --paid-by Cem --fault Ben --lasts 1y", 2).contains("--fault")
  })
}

test "a broken item is worth nothing at the next move" {
  with_washer(() => {
    expect output_of("broke washer --on 2021-10-28").ends_with("Nothing to pay.")
    expect output_of("move --on 2021-11-01 --out Dora --in Emil=4").ends_with("Nothing to pay.")
    expect output_of("shares --on 2021-11-01").ends_with("washer, broken on 2021-10-28")
    expect error_of(
      each("broke washer --on 2021-11-01", "repair washer 5 --paid-by Ben --on 2021-11-01")
    ) == "washer broke beyond repair on 2021-10-28"
  })
}

test "whoever broke an item owes the others their shares" {
  with_washer(() => {
    expect output_of("broke washer --fault Ben --on 2021-10-28").ends_with("""
      3. Ben pays Dora 96.75 €
             washer  96.75  Dora is owed 1/4 of the 387.00 damage
        In all, Ben pays 290.25 €
             washer  -96.75  Ben is owed 1/4 of the 387.00 damage
             washer  387.00  Ben bears all of the 387.00 damage
      """)
  })
}
