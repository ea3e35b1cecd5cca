// Buying an item under the name of one that was broken or sold.
import server/scenarios
import ../main { error_of, output_of, run_all, with_tv }

with scenarios

// The TV that left Dora out breaks on 2025-02-01, and entry 4 buys another on 2025-02-03.
pub fn with_second_tv(scene: fn()) {
  with_tv("--without Dora", () => {
    run_all(["broke TV --on 2025-02-01", "buy tv 400 --paid-by Cem --on 2025-02-03"])
    scene()
  })
}

test "a new item can have a broken one's name, and doesn't get its opt-outs" {
  with_tv("--without Dora", () => {
    _ = output_of("broke TV --on 2025-02-01")
    expect output_of("buy tv 400 --paid-by Cem --on 2025-02-03") == """
      Entry 4, 2025-02-03: TV bought for 400.00 €, paid by Cem, to last until 2030-02-03

      Settlement 4
        1. Anna pays Cem 100.00 €
             TV  100.00  Anna bears 1/4 of the 400.00 purchase
        2. Ben pays Cem 100.00 €
             TV  100.00  Ben bears 1/4 of the 400.00 purchase
        3. Dora pays Cem 100.00 €
             TV  100.00  Dora bears 1/4 of the 400.00 purchase
        In all, Cem gets 300.00 €
             TV   400.00  Cem paid all of the 400.00 purchase
             TV  -100.00  Cem bears 1/4 of the 400.00 purchase
      """
  })
}

test "a name means the latest item that was bought under it by the command's day" {
  with_second_tv(() => {
    expect output_of("repair TV 40 --paid-by Anna --on 2025-06-03") == """
      Entry 5, 2025-06-03: TV repaired for 40.00 €, paid by Anna

      Settlement 5
        1. Ben pays Anna 10.00 €
             TV  10.00  Ben bears 1/4 of the 40.00 repair
        2. Cem pays Anna 10.00 €
             TV  10.00  Cem bears 1/4 of the 40.00 repair
        3. Dora pays Anna 10.00 €
             TV  10.00  Dora bears 1/4 of the 40.00 repair
        In all, Anna gets 30.00 €
             TV   40.00  Anna paid all of the 40.00 repair
             TV  -10.00  Anna bears 1/4 of the 40.00 repair
      """
    expect output_of("repair TV 30 --paid-by Ben --on 2024-06-01") == """
      Entry 6, 2024-06-01: TV repaired for 30.00 €, paid by Ben

      Settlement 6
        1. Anna pays Ben 10.00 €
             TV  10.00  Anna bears 1/3 of the 30.00 repair
        2. Cem pays Ben 10.00 €
             TV  10.00  Cem bears 1/3 of the 30.00 repair
        In all, Ben gets 20.00 €
             TV   30.00  Ben paid all of the 30.00 repair
             TV  -10.00  Ben bears 1/3 of the 30.00 repair
      """
    expect error_of("repair TV 30 --paid-by Ben --on {each("2025-02-01", "2025-02-02")}")
      == "TV broke beyond repair on 2025-02-01"
  })
}

test "a move passes on only the new item, and shares lists each by itself" {
  with_second_tv(() => {
    expect output_of("move --out Dora --in Emil=4 --on 2026-02-03") == """
      Entry 5, 2026-02-03: Dora moves out, Emil moves into room 4

      Settlement 5
        1. Emil pays Dora 80.01 €
             TV  80.01  Emil buys 1/4 of its value of 320.04
      """
    expect output_of("shares --on 2026-02-03") == """
      Rooms on 2026-02-03
        1  Anna
        2  Ben
        3  Cem
        4  Emil

      TV, broken on 2025-02-01

      TV, worth 320.04 €
        Anna  1/4  80.01
        Ben   1/4  80.01
        Cem   1/4  80.01
        Emil  1/4  80.01
      """
    expect output_of("shares --on 2025-01-31").ends_with("Opted out: Dora")
  })
}

test "a name can be used again on the day of a sale, with its own opt-outs" {
  with_tv("--without Dora", () => {
    _ = output_of("sell TV 90 --to Ben --on 2025-02-01")
    expect output_of("buy TV 450 --paid-by Dora --without Ben --on 2025-02-01") == """
      Entry 4, 2025-02-01: TV bought for 450.00 €, paid by Dora, to last until 2030-02-01, without Ben

      Settlement 4
        1. Anna pays Dora 150.00 €
             TV  150.00  Anna bears 1/3 of the 450.00 purchase
        2. Cem pays Dora 150.00 €
             TV  150.00  Cem bears 1/3 of the 450.00 purchase
        In all, Dora gets 300.00 €
             TV   450.00  Dora paid all of the 450.00 purchase
             TV  -150.00  Dora bears 1/3 of the 450.00 purchase
      """
    expect output_of("repair TV 30 --paid-by Cem --on 2025-02-01").contains("Dora bears 1/3")
  })
}

test "a name can be used any number of times, and keeps its first spelling" {
  with_second_tv(() => {
    for ending in ["sell Tv --to Ben", "broke tV"] {
      _ = output_of("{ending} --on 2025-03-01")
      _ = output_of("buy tv 400 --paid-by Cem --on 2025-03-01")
    }

    expect output_of("shares --on 2025-03-01").lines().filter(line => line.contains(",")) == [
      "TV, broken on 2025-02-01",
      "TV, sold on 2025-03-01",
      "TV, broken on 2025-03-01",
      "TV, worth 400.00 €",
    ]
  })
}

const tv_is_taken = "there's already an item called TV, so this one needs another name"

test "a name is taken while its item is in use or on offer" {
  with_tv("--without Dora", () => {
    _ = output_of("offer TV --on 2025-02-01")
    expect error_of("buy TV 400 --paid-by Cem --on {each("2025-01-31", "2025-02-03")}")
      == tv_is_taken
  })
}

test "the old item has to stay gone by the time of the new purchase" {
  ending = each("broke TV", "sell TV 90 --to Ben")
  with_tv("--without Dora", () => {
    _ = output_of("{ending} --on 2025-02-01")
    expect error_of("buy TV 400 --paid-by Cem --on 2025-01-31") == tv_is_taken
    _ = output_of("buy TV 400 --paid-by Cem --on 2025-02-03")
    for command in ["retract 3", "{ending} --replaces 3 --on 2025-02-04", "offer TV --replaces 3"] {
      expect error_of(command) == "that doesn't fit with entry 4: {tv_is_taken}"
    }

    _ = output_of("{ending} --replaces 3 --on 2025-02-03")
  })
}
