// Offering an item for sale, and selling it.
import server/scenarios
import ../main {
  buy_tv, emil_replaces_dora, error_of, output_of, replaced_with, run_all, with_flat, with_tv,
  with_washer,
}

with scenarios

// The washer is entry 2, and is worth 390.63 on 2024-04-01, which leaves odd cents. The TV is
// entry 3, and leaves Dora out.
fn with_washer_and_tv(scene: fn()) {
  with_flat(() => {
    run_all(["buy washer 480 --paid-by Anna --lasts 8y --on 2022-10-05", "{buy_tv} --without Dora"])
    scene()
  })
}

// In entry 4, Emil takes Dora's room on 2024-04-01. He opts out of the TV, and pays her 97.65.
fn with_paid_buy_in(scene: fn()) {
  with_washer_and_tv(() => {
    run_all([emil_replaces_dora, "paid 4"])
    scene()
  })
}

// Entry 4 offers the washer on 2025-09-01.
fn with_offer(scene: fn()) {
  with_washer_and_tv(() => {
    _ = output_of("offer washer --on 2025-09-01")
    scene()
  })
}

// Emil takes Anna's room in entry 5, and entry 6 sells the TV to Ben on 2025-09-20.
fn with_sold_tv(scene: fn()) {
  with_offer(() => {
    _ = output_of("move --out Anna --in Emil=1 --on 2025-09-15")
    _ = output_of("sell TV --to Ben --on 2025-09-20")
    scene()
  })
}

test "an offer costs nobody anything" {
  with_washer_and_tv(() => {
    expect output_of("offer WASHER --on 2025-09-01") == """
      Entry 4, 2025-09-01: washer offered for sale

      Nothing to pay.
      """
  })
}

test "a move leaves out an item that's on offer" {
  with_offer(() => {
    expect output_of("move --out Anna --in Emil=1 --on 2025-09-15") == """
      Entry 5, 2025-09-15: Anna moves out, Emil moves into room 1

      Settlement 5
        1. Emil pays Anna 46.39 €
             TV  46.39  Emil buys 1/3 of its value of 139.15
      """
  })
}

test "owners keep an offered item whoever opts out or in, and shares says who has" {
  with_offer(() => {
    _ = output_of("move --out Anna --in Emil=1 --in Finn=5 --opt-out Finn=washer --on 2025-09-15")
    for command in ["opt-out Ben", "opt-out Emil", "opt-in Finn"] {
      expect output_of("{command} washer --on 2025-09-16").ends_with("Nothing to pay.")
    }

    expect output_of("shares --on 2025-09-20").contains("""
      washer, worth 302.42 €, on offer since 2025-09-01
        Anna  1/4  75.61  waiting for a buyer
        Ben   1/4  75.61  waiting for a buyer
        Cem   1/4  75.60  waiting for a buyer
        Dora  1/4  75.60  waiting for a buyer
        Opted out: Ben, Emil

      """)
    expect not output_of("shares --on 2025-08-31").contains("on offer")
  })
}

test "an offer undoes that day's buy-in" {
  with_paid_buy_in(() => {
    expect output_of("offer washer --on 2024-04-01") == """
      Entry 5, 2024-04-01: washer offered for sale

      Correction 5
        1. Dora pays Emil 97.65 €
             washer  97.65  taken back: Dora sells 1/4 of its value of 390.63
      """
  })
}

test "an offered item can't be repaired or offered again" {
  with_offer(() => {
    repair = "repair washer 5 --paid-by Ben"
    command = each("offer washer", repair, "{repair} --lasts 1y", "{repair} --fault Cem")
    expect error_of("{command} --on {each("2025-09-01", "2025-09-02")}")
      == "washer has been on offer since 2025-09-01"
  })
}

test "whoever breaks an offered item pays its owners, without being one" {
  with_offer(() => {
    _ = output_of("move --out Anna --in Emil=1 --on 2025-09-15")
    printed = output_of("broke washer --fault Emil --on 2025-09-20")
    expect printed.contains("1. Emil pays Anna 75.61 €") and printed.contains("Emil pays 302.42 €")
    expect output_of("shares --on 2025-09-20").contains("washer, broken on 2025-09-20\n")
  })
}

test "retracting an offer makes the buy-ins that it held back" {
  with_offer(() => {
    _ = output_of("move --out Anna --in Emil=1 --on 2025-09-20")
    expect output_of("retract 4").ends_with("""
      Correction 6
        1. Emil pays Anna 75.61 €
             washer  75.61  Emil buys 1/4 of its value of 302.42 on 2025-09-20
      """)
  })
}

test "a leaver takes an item along, and the newcomer's buy-in is undone" {
  with_paid_buy_in(() => {
    paid = output_of("show 4")
    expect output_of("sell washer {each("250.01", "250,01")} --to dora --on 2024-04-01") == """
      Entry 5, 2024-04-01: washer sold to Dora for 250.01 €

      Correction 5
        1. Dora pays Emil 97.65 €
             washer  97.65  taken back: Emil buys 1/4 of its value of 390.63
        2. Dora pays Anna 62.51 €
             washer  62.51  Anna is owed 1/4 of the 250.01 sale
        3. Dora pays Ben 62.50 €
             washer  62.50  Ben is owed 1/4 of the 250.01 sale
        4. Dora pays Cem 62.50 €
             washer  62.50  Cem is owed 1/4 of the 250.01 sale
        In all, Dora pays 285.16 €
             washer   97.65  taken back: Dora sells 1/4 of its value of 390.63
             washer  -62.50  Dora is owed 1/4 of the 250.01 sale
             washer  250.01  Dora buys it for 250.01
      """
    expect output_of("show 4") == paid
  })
}

test "someone who opted out can't buy an item, but can hand on its price" {
  with_paid_buy_in(() => {
    _ = output_of("sell washer 250.01 --to Dora --on 2024-04-01")
    buyer = each("Emil", "Dora")
    expect error_of("sell TV --to {buyer} --on 2024-06-01")
      == "{buyer} opted out of TV, and can't be charged for it"
    expect output_of("sell tv 100 --received-by Emil --on 2024-06-01") == """
      Entry 6, 2024-06-01: TV sold for 100.00 €, received by Emil

      Settlement 6
        1. Emil pays Anna 33.34 €
             TV  33.34  Anna is owed 1/3 of the 100.00 sale
        2. Emil pays Ben 33.33 €
             TV  33.33  Ben is owed 1/3 of the 100.00 sale
        3. Emil pays Cem 33.33 €
             TV  33.33  Cem is owed 1/3 of the 100.00 sale
        In all, Emil pays 100.00 €
             TV  100.00  Emil received 100.00 for it
      """
  })
}

test "without a price, a flatmate buys an item at its value" {
  with_sold_tv(() => {
    expect output_of("show 6") == """
      Entry 6, 2025-09-20: TV sold to Ben at its value

      Settlement 6
        1. Ben pays Emil 46.11 €
             TV  46.11  Emil is owed 1/3 of the 138.33 sale
        2. Ben pays Cem 46.11 €
             TV  46.11  Cem is owed 1/3 of the 138.33 sale
        In all, Ben pays 92.22 €
             TV  -46.11  Ben is owed 1/3 of the 138.33 sale
             TV  138.33  Ben buys it for 138.33
      """
    expect output_of("shares --on 2025-09-20") == """
      Rooms on 2025-09-20
        1  Emil
        2  Ben
        3  Cem
        4  Dora

      washer, worth 302.42 €, on offer since 2025-09-01
        Anna  1/4  75.61  waiting for a buyer
        Ben   1/4  75.61  waiting for a buyer
        Cem   1/4  75.60  waiting for a buyer
        Dora  1/4  75.60  waiting for a buyer

      TV, sold on 2025-09-20
      """
  })
}

test "an item that's worth nothing is sold for nothing" {
  with_washer(() => {
    expect output_of("sell washer --to Ben --on 2025-01-01").ends_with("Nothing to pay.")
    expect output_of("shares --on 2025-01-01").ends_with("washer, sold on 2025-01-01")
  })
}

test "a sale needs one name, and an outsider's needs a price" {
  with_washer(() => {
    expect error_of("sell washer 10{each("", " --to Ben --received-by Cem")}", 2)
      .contains("a sale needs either --to or --received-by")
    expect error_of("sell washer --received-by Ben", 2).contains("--received-by needs a PRICE")
    expect error_of("sell washer {each("0", "1.200")} --to Ben", 2).contains("such as 399.90")
    expect error_of("{each("sell washer --to Ben", "offer washer")} --replaces 2 --afresh", 2)
      .contains("--afresh")
  })
}

test "whoever a sale names has to have moved in by its day" {
  with_paid_buy_in(() => {
    expect error_of("sell washer 10 {each("--to", "--received-by")} Emil --on 2024-03-31")
      == "Emil hasn't moved in by 2024-03-31"
  })
}

test "what's broken, sold or not yet bought can't be sold or offered" {
  with_sold_tv(() => {
    _ = output_of("broke washer --on 2025-09-20")
    command = each("sell --to Cem", "sell --received-by Cem", "offer")
    price = if command == "offer" { "" } else { " 10" }
    expect error_of("{command} TV{price} --on 2025-09-20") == "TV was sold on 2025-09-20"
    expect error_of("{command} washer{price} --on 2025-09-20")
      == "washer broke beyond repair on 2025-09-20"
    expect error_of("{command} TV{price} --on 2023-01-09")
      == "there's no item called TV on 2023-01-09"
  })
}

test "a sold item costs nobody anything more, even on the same day" {
  with_sold_tv(() => {
    on = "--on {each("2025-09-20", "2025-09-21")}"
    for command in ["repair TV 5 --paid-by Ben", "broke TV --fault Cem"] {
      expect error_of("{command} {on}") == "TV was sold on 2025-09-20"
    }

    for command in ["opt-out Cem TV", "opt-in Dora TV"] {
      expect error_of("{command} {on}").starts_with("TV was sold on 2025-09-20")
    }

    expect output_of("move --out Ben --out Dora --out Emil {on}").ends_with("Nothing to pay.")
  })
}

test "a late repair changes a price that was left to the item's value" {
  with_sold_tv(() => {
    expect output_of("repair TV 90 --paid-by Cem --lasts 2y --on 2025-09-18") == """
      Entry 7, 2025-09-18: TV repaired for 90.00 €, paid by Cem, to last until 2027-09-18

      Correction 7
        1. Ben pays Cem 89.83 €
             TV    30.00  Ben bears 1/3 of the 90.00 repair
             TV    46.11  taken back: Ben is owed 1/3 of the 138.33 sale on 2025-09-20
             TV  -138.33  taken back: Ben buys it for 138.33 on 2025-09-20
             TV   -76.03  Ben is owed 1/3 of the 228.08 sale on 2025-09-20
             TV   228.08  Ben buys it for 228.08 on 2025-09-20
        2. Emil pays Cem 0.08 €
             TV   30.00  Emil bears 1/3 of the 90.00 repair
             TV   46.11  taken back: Emil is owed 1/3 of the 138.33 sale on 2025-09-20
             TV  -76.03  Emil is owed 1/3 of the 228.08 sale on 2025-09-20
        In all, Cem gets 89.91 €
             TV   90.00  Cem paid all of the 90.00 repair
             TV  -30.00  Cem bears 1/3 of the 90.00 repair
             TV  -46.11  taken back: Cem is owed 1/3 of the 138.33 sale on 2025-09-20
             TV   76.02  Cem is owed 1/3 of the 228.08 sale on 2025-09-20
      """
  })
}

test "a late entry changes who gets a typed price, but not the price" {
  with_washer(() => {
    _ = output_of("sell washer 100 --to Ben --on 2021-11-01")
    expect not output_of("repair washer 365 --paid-by Cem --lasts 1y --on 2021-10-29")
      .contains("sale")
    _ = output_of("retract 4")
    expect output_of("move --out Dora --in Emil=4 --on 2021-10-28").ends_with("""
      Correction 6
        1. Emil pays Dora 71.75 €
             washer   96.75  Emil buys 1/4 of its value of 387.00
             washer  -25.00  Emil is owed 1/4 of the 100.00 sale on 2021-11-01
      """)
  })
}

test "a late sale or offer takes back the buy-ins that came after it" {
  with_paid_buy_in(() => {
    printed = output_of("{each("sell washer 100 --to Dora", "offer washer")} --on 2024-03-01")
    expect printed.contains("Correction 5\n  1. Dora pays Emil 97.65 €\n")
  })
}

test "a late entry that would make a sale or a repair impossible is refused" {
  with_sold_tv(() => {
    expect error_of("opt-out Ben TV --on 2025-09-19")
      == "that doesn't fit with entry 6: Ben opted out of TV, and can't be charged for it"
    expect error_of("sell washer --to Ben --on 2025-08-31")
      == "that doesn't fit with entry 4: washer was sold on 2025-08-31"
    _ = output_of("repair TV 5 --paid-by Ben --on 2025-09-19")
    expect error_of("offer TV --on 2025-09-18")
      == "that doesn't fit with entry 7: TV has been on offer since 2025-09-18"
  })
}

test "a sale that replaces another keeps its day, and not its price" {
  with_sold_tv(() => {
    expect replaced_with("sell TV 90 --received-by Cem", 6, "2025-09-20")
      == "TV sold for 90.00 €, received by Cem"
    expect replaced_with("sell TV --to Emil", 7, "2025-09-20") == "TV sold to Emil at its value"
    expect error_of("sell TV --to Dora --replaces 8")
      == "Dora opted out of TV, and can't be charged for it"
  })
}

test "retracting a paid sale brings back the item, and that day's buy-in" {
  with_paid_buy_in(() => {
    shares = output_of("shares --on 2024-04-01")
    _ = output_of("sell washer 250.01 --to Dora --on 2024-04-01")
    _ = output_of("paid 5")
    printed = output_of("retract 5")
    expect printed.contains("Correction 6\n  1. Emil pays Dora 97.65 €\n")
    expect printed.contains("In all, Dora gets 285.16 €")
    expect output_of("shares --on 2024-04-01") == shares
  })
}

test "a sale or an offer undoes a day's payouts only back to its repair" {
  with_tv("--without Dora --lasts 3y", () => {
    for command in ["opt-out Anna TV", "repair TV 40 --paid-by Ben", "opt-out Ben TV"] {
      _ = output_of("{command} --on 2024-01-10")
    }

    printed = output_of("{each("sell TV 50 --to Cem", "offer TV")} --on 2024-01-10")
    expect printed.contains("taken back: Ben sells 1/2 of its value of 200.09")
    expect not printed.contains("Anna")
  })
}

test "a flat is given up by offering things, moving out and selling them" {
  with_offer(() => {
    _ = output_of("offer TV --on 2025-09-01")
    for at, person in ["Anna", "Ben", "Cem", "Dora"] {
      expect output_of("move --out {person} --on 2025-09-1{at}").ends_with("Nothing to pay.")
    }

    expect output_of("sell washer 200 --received-by Dora --on 2025-10-04")
      .contains("In all, Dora pays 150.00 €")
    expect output_of("sell TV --to Ben --on 2025-10-04").contains("In all, Ben pays 90.69 €")
  })
}
