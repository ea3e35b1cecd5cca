// Leaving someone out of an item, and letting them back in.
import server/scenarios
import ../main { error_of, output_of, with_flat, with_washer }

with scenarios

test "those who stay buy the share of an item that a newcomer opts out of" {
  with_washer(() => {
    _ = output_of("buy TV 487 --paid-by Ben --lasts 4y --on 2021-01-01")
    printed = output_of("move --on 2021-10-28 --out Dora --in Emil=4 --opt-out emil=tv")
    expect printed.contains("""
      1. Emil pays Dora 96.75 €
             washer  96.75  Emil buys 1/4 of its value of 387.00
        2. Anna pays Dora 32.25 €
             TV  32.25  Anna goes from 1/4 to 1/3 of its value of 387.00
      """)
    expect output_of("shares --on 2021-10-28").ends_with("Cem   1/3  129.00\n  Opted out: Emil")
  })
}

test "a newcomer's payment never lists an item that they opted out of" {
  with_washer(() => {
    _ = output_of("buy TV 487 --paid-by Ben --lasts 4y --on 2021-01-01 --without Dora")
    _ = output_of("buy sofa 243.50 --paid-by Ben --lasts 4y --on 2021-01-01")
    printed = output_of("move --on 2021-10-28 --out Dora --in Emil=4 --opt-out Emil=sofa")
    expect printed.contains("""
      1. Emil pays Dora 145.12 €
             TV       96.75  Emil buys 1/4 of its value of 387.00
             washer   96.75  Emil buys 1/4 of its value of 387.00
             less    -48.38  Emil pays this to Anna, Ben, Cem
      """)
    (payments, _) = printed.cut_text("In all")
    expect payments.count("sofa") == 1  // That's the heading's "Emil opts out of sofa".
  })
}

test "someone can opt out, and back in, at the value of the day" {
  with_washer(() => {
    expect output_of("opt-out Ben washer --on 2021-10-28").contains("In all, Ben gets 96.75 €")
    expect error_of("opt-out Ben washer --on 2021-10-29").contains("has already opted out")
    expect output_of("opt-in Ben washer --on 2021-10-31").contains("In all, Ben pays 96.50 €")
    expect error_of("opt-in Ben washer --on 2021-11-01").contains("already shares washer")
    expect error_of("opt-out Ben sofa --on 2021-11-01")
      == "there's no item called sofa on 2021-11-01"
    expect error_of("opt-out Emil washer --on 2021-11-01") == "Emil doesn't live here on 2021-11-01"
  })
}

test "someone who opted out can lend the money" {
  with_flat(() => {
    printed = output_of("buy TV 300 --paid-by Ben --without Ben --on 2021-01-01")
    expect printed.contains("In all, Ben gets 300.00 €")
  })
}

test "someone who opted out isn't charged for a repair or a breakage" {
  with_washer(() => {
    _ = output_of("opt-out Ben washer --on 2021-06-01")
    expect not output_of("repair washer 90 --paid-by Cem --on 2021-10-28").contains("Ben")
    expect error_of(
      each("broke washer --fault Ben", "repair washer 5 --paid-by Cem --fault Ben")
        + " --on 2022-01-01"
    ) == "Ben opted out of washer, and can't be charged for it"

    _ = output_of("move --on 2022-01-01 --out Anna --out Cem --out Dora")
    expect error_of("repair washer 90 --paid-by Ben --on 2022-02-01")
      == "nobody is here to share washer on 2022-02-01"
  })
}

test "a late receipt can leave out someone who came after it" {
  with_washer(() => {
    _ = output_of("move --on 2021-10-28 --out Dora --in Emil=4")
    expect error_of("buy TV 487 --paid-by Ben --on 2021-01-01 --without Emli")
      == "nobody called Emli has ever lived here"
    _ = output_of("buy TV 487 --paid-by Ben --on 2021-01-01 --without Emil")
    (_, some(settlement)) =
      output_of("show 4").cut_text("Correction 4") else panic("it's a correction")
    expect settlement.contains("Dora") and not settlement.contains("Emil")
  })
}

test "a late repair that adds value leaves out a newcomer who opted out" {
  with_washer(() => {
    _ = output_of("move --on 2021-10-28 --out Dora --in Emil=4 --opt-out Emil=washer")
    printed = output_of("repair washer 200 --paid-by Cem --lasts 2y --on 2021-06-01")
    expect printed.contains("Correction 4") and printed.contains("Dora")
    expect not printed.contains("Emil")
  })
}

test "putting a name right doesn't lose an opt-out under the old one" {
  with_flat(() => {
    _ = output_of("move --on 2021-06-01 --out Dora --in Emli=4")
    _ = output_of("buy TV 300 --paid-by Ben --on 2021-07-01 --without Emli")
    expect error_of(each("move --out Dora --in Emil=4 --replaces 2", "retract 2"))
      == "that doesn't fit with entry 3: nobody called Emli has ever lived here"

    // The purchase has to let go of the old name first.
    _ = output_of("buy TV 300 --paid-by Ben --replaces 3 --afresh")
    _ = output_of("move --out Dora --in Emil=4 --replaces 2")
    _ = output_of("buy TV 300 --paid-by Ben --without Emil --replaces 4")
    expect output_of("shares --on 2021-07-01").ends_with("Opted out: Emil")
  })
}

test "a purchase can't leave out a name that was put right" {
  with_flat(() => {
    _ = output_of("move --on 2021-06-01 --out Dora --in Alex=4")
    _ = output_of("move --out Dora --in Alexandra=4 --replaces 2")
    expect error_of("buy TV 300 --paid-by Ben --on 2021-07-01 --without Alex")
      == "nobody called Alex has ever lived here"
  })
}
