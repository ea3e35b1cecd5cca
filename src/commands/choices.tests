// Which item an opt-out or opt-in is for, once the first of its name is gone.
import server/scenarios
import ../main { error_of, output_of, run_all, warned_output_of, with_flat_of_two, with_tv }
import ./reused_names { with_second_tv }

with scenarios

fn needs_without(person: Str) -> Text { "To leave {person} out, a new item needs --without" }

test "nobody can opt out of or into an item that's gone" {
  (ending, reason) = each(
    ("broke TV", "TV broke beyond repair on 2025-02-01"),
    ("sell TV 100 --to Anna", "TV was sold on 2025-02-01"),
  )
  with_tv("--without Dora", () => {
    _ = output_of("{ending} --on 2025-02-01")
    on = "--on {each("2025-02-01", "2025-02-02")}"

    // Dora has opted out, and Ben hasn't.
    for person in ["Ben", "Dora"] {
      for command in ["opt-out {person} tv", "move --in Emil=5 --opt-out {person}=TV"] {
        expect error_of("{command} {on}") == "{reason}. {needs_without(person)}"
      }

      expect error_of("opt-in {person} TV {on}") == reason
    }

    _ = output_of("opt-out Ben TV --on 2025-01-31")
    _ = output_of("opt-in Dora TV --replaces 3")
  })
}

test "an opt-out that's added to a move before the new purchase is refused" {
  with_flat_of_two(() => {
    _ = output_of("broke TV --on 2025-02-01")
    _ = output_of("move --in Emil=3 --on 2025-03-01")
    _ = output_of("buy TV 900 --paid-by Anna --on 2025-03-01")
    expect error_of("move --in Emil=3 --opt-out Emil=TV --replaces 4{each("", " --afresh")}")
      == "TV broke beyond repair on 2025-02-01. {needs_without("Emil")}"
    expect output_of("buy TV 900 --paid-by Anna --without Emil --replaces 5").ends_with("""
      Correction 6
        1. Ben pays Anna 450.00 €
             TV  450.00  Ben bears 1/2 of the 900.00 purchase
      """)
  })
}

test "an opt-out outlasts a late breakage, and can be kept but not typed again" {
  with_flat_of_two(() => {
    _ = output_of("move --in Emil=3 --opt-out Emil=TV --on 2025-03-01")
    expect output_of("broke TV --on 2025-02-01")
      == "Entry 4, 2025-02-01: TV broken\n\nNothing to pay."
    person = each("Emil", "Ben")
    expect error_of("move --in Emil=4 --opt-out {person}=tv --replaces 3")
      == "TV broke beyond repair on 2025-02-01. {needs_without(person)}"
    expect output_of("move --in Emil=4 --replaces 3") == """
      Entry 5, 2025-03-01: Emil moves into room 4, Emil opts out of TV, in place of entry 3

      Nothing to pay.
      """
  })
}

fn takeover_warning(number: Int) -> Text {
  "whose: entry {number} has an opt-out or opt-in that was for an earlier TV, and is now for this "
    + "one. If it wasn't meant for the new item, retract or replace it.\n"
}

test "a purchase that's recorded late gets the opt-outs that are dated after it" {
  move = "move --out Dora --in Emil=4 --opt-out Emil=TV --on 2025-03-01"
  with_tv("--without Dora", () => {
    run_all(["opt-out Anna TV --on 2025-02-02", move, "broke TV --on 2025-02-01"])
    printed = warned_output_of("buy TV 400 --paid-by Cem --on 2025-02-03", [takeover_warning(4)])
    expect printed.contains("Anna bears 1/4") and not printed.contains("Emil")
    expect output_of("shares --on 2025-03-01").ends_with("Opted out: Emil")
  })
}

test "a purchase warns if an opt-in for the old item overrides its --without" {
  with_flat_of_two(() => {
    _ = output_of("opt-out Ben TV --on 2024-01-01")
    _ = output_of("opt-in Ben TV --on 2025-03-01")
    _ = output_of("broke TV --on 2025-02-01")
    buy = "buy TV 900 --paid-by Anna --on 2025-02-03"
    expect error_of(buy) == "that doesn't fit with entry 4: Ben already shares TV on 2025-03-01"
    expect warned_output_of("{buy} --without Ben", [takeover_warning(4)]) == """
      Entry 6, 2025-02-03: TV bought for 900.00 €, paid by Anna, to last until 2030-02-03, without Ben

      Correction 6
        1. Ben pays Anna 443.59 €
             TV  443.59  Ben buys 1/2 of its value of 887.18 on 2025-03-01
      """

    // Putting the purchase right takes nothing more over.
    _ = output_of("{buy} --replaces 6")
    _ = output_of("retract 4")
    expect output_of("shares --on 2025-03-01").ends_with("Opted out: Ben")
  })
}

test "each entry that's taken over is named once, however the purchase gets there" {
  with_tv("--without Dora", () => {
    run_all([
      "move --in Emil=5 --opt-out Emil=TV --opt-out Anna=TV --on 2025-03-01",
      "opt-out Ben TV --on 2025-04-01",
      "buy telly 400 --paid-by Cem --on 2025-02-03",
      "repair TV 5 --paid-by Cem --on 2025-01-01",
      "broke TV --on 2025-02-01",
    ])
    _ = warned_output_of(
      "buy TV 400 --paid-by Cem --on 2025-02-03{each("", " --replaces 5", " --replaces 6")}",
      [takeover_warning(3), takeover_warning(4)],
    )
  })
}

test "putting a purchase right doesn't leave its opt-out with the old item" {
  with_second_tv(() => {
    _ = output_of("{each("opt-out Anna TV", "move --in Emil=5 --opt-out Anna=TV")} --on 2025-03-01")
    for command in [
      "buy TV 400 --paid-by Cem --replaces 4 --on 2025-03-02",
      "buy telly 400 --paid-by Cem --replaces 4",
      "retract 4",
    ] {
      expect error_of(command)
        == "that doesn't fit with entry 5: Anna would opt out of an earlier TV on 2025-03-01"
    }

    _ = output_of("buy TV 410 --paid-by Cem --replaces 4 --on 2025-03-01")
    expect output_of("shares --on 2025-03-01").ends_with("Opted out: Anna")
  })
}

test "a purchase can be moved to before an opt-out of the old item, but not an opt-in" {
  with_tv("--without Dora", () => {
    run_all([
      "opt-in Dora TV --on 2025-02-10",
      "opt-out Anna TV --on 2025-02-20",
      "broke TV --on 2025-02-01",
    ])
    _ = output_of("buy TV 400 --paid-by Cem --without Dora --on 2025-03-01")
    expect error_of("buy TV 400 --paid-by Cem --replaces 6 --on 2025-02-05")
      == "that doesn't fit with entry 3: Dora would opt into another TV on 2025-02-10. "
        + "--afresh drops what was kept from entry 6"
    _ = warned_output_of("buy TV 400 --paid-by Cem --replaces 6 --on 2025-02-15", [
      takeover_warning(4),
    ])
    expect output_of("shares --on 2025-03-01").ends_with("Opted out: Anna, Dora")
  })
}

test "a move can't take its opt-out back to the old item, unless it's --afresh" {
  with_second_tv(() => {
    _ = output_of("move --in Emil=5 --opt-out Emil=TV --on 2025-03-01")
    on = each("2025-01-15", "2025-02-02")
    command = "move --in Emil=5 --replaces 5 --on {on}{each("", " --opt-out Emil=TV")}"
    hint = "--afresh drops what was kept from entry 5"
    expect error_of(command) == "Emil would opt out of an earlier TV on {on}. {hint}"
    expect error_of("move --in Emil=5 --replaces 5 --on 2022-01-01")
      == "there's no item called TV on 2022-01-01. {hint}"
    if on == "2025-02-02" and command.contains("--opt-out") {
      expect error_of("{command} --afresh").starts_with("TV broke beyond repair on 2025-02-01")
    } else {
      expect output_of("{command} --afresh").contains("Emil bears 1/5 of the 400.00 purchase")
    }
  })
}

test "a move keeps its opt-out on the day of the new purchase only if it comes after it" {
  with_tv("--without Dora", () => {
    run_all(["move --in Emil=5 --opt-out Emil=TV --on 2025-03-01", "broke TV --on 2025-02-01"])
    _ = warned_output_of("buy TV 400 --paid-by Cem --on 2025-02-03", [takeover_warning(3)])
    _ = output_of("move --in Finn=6 --opt-out Finn=TV --on 2025-03-01")
    expect error_of("move --in Emil=5 --replaces 3 --on 2025-02-03")
      .starts_with("Emil would opt out of an earlier TV")
    _ = output_of("move --in Finn=6 --replaces 6 --on 2025-02-03")
    expect output_of("shares --on 2025-03-01").ends_with("Opted out: Finn, Emil")
  })
}

test "a move that's put after the new purchase opts out of the new item" {
  with_second_tv(() => {
    _ = output_of("move --in Emil=5 --opt-out Emil=TV --on 2025-01-15")
    expect not output_of("shares --on 2025-03-01").contains("Opted out")
    _ = output_of("move --in Emil=5 --replaces 5 --on 2025-03-01")
    expect output_of("shares --on 2025-03-01").ends_with("Opted out: Emil")
  })
}

// In the flat of two, the TV breaks on 2025-02-01, and entry 4 buys another on 2025-02-03.
fn renew_tv(options: Str = "") {
  run_all(["broke TV --on 2025-02-01", "buy TV 900 --paid-by Anna --on 2025-02-03 {options}"])
}

test "putting an opt-out's day right can't take it to the old item" {
  with_flat_of_two(() => {
    renew_tv()
    _ = output_of("opt-out Ben TV --on 2025-02-04")
    _ = output_of("paid 5")
    on = each("2025-01-04", "2025-02-02")
    expect error_of("opt-out ben tv --on {on} --replaces 5")
      == "Ben would opt out of an earlier TV on {on}"
    expect error_of("opt-out Ben TV --on 2023-01-01 --replaces 5")
      == "Ben doesn't live here on 2023-01-01"
    _ = output_of("opt-out Ben TV --on 2025-02-03 --replaces 5")

    // Someone else's is another opt-out, and may be for any item.
    _ = output_of("opt-out Anna TV --on 2025-01-04 --replaces 6")
  })
}

test "putting an opt-in's day right can't take it to the old item" {
  with_flat_of_two(() => {
    renew_tv("--without Ben")
    _ = output_of("opt-in Ben TV --on 2025-02-04")
    if each(true, false) { _ = output_of("opt-out Ben TV --on 2024-01-01") }
    expect error_of("opt-in Ben TV --on 2025-01-04 --replaces 5")
      == "Ben would opt into an earlier TV on 2025-01-04"
  })
}

test "an opt-out can't reach the old item by being taken out of a move, or put into one" {
  alone = "opt-out Ben TV"
  in_move = "move --in Emil=3 --opt-out Ben=TV"
  (first, second) = each((alone, in_move), (in_move, alone))
  with_flat_of_two(() => {
    renew_tv()
    _ = output_of("{first} --on 2025-02-04")
    expect error_of("{second} --on 2025-01-04 --replaces 5")
      == "Ben would opt out of an earlier TV on 2025-01-04"
  })
}

test "a move that's put right with --afresh can opt out of the old item in place of the new" {
  with_flat_of_two(() => {
    renew_tv()
    _ = output_of("move --in Emil=3 --opt-out Emil=TV --on 2025-03-01")
    expect output_of("move --in Emil=3 --opt-out Emil=TV --on 2025-01-15 --replaces 5 --afresh")
      == """
        Entry 6, 2025-01-15: Emil moves into room 3, Emil opts out of TV, in place of entry 5

        Correction 6
          1. Emil pays Anna 150.00 €
               TV   450.00  taken back: Anna bears 1/2 of the 900.00 purchase on 2025-02-03
               TV  -300.00  Anna bears 1/3 of the 900.00 purchase on 2025-02-03
          2. Emil pays Ben 150.00 €
               TV   450.00  taken back: Ben bears 1/2 of the 900.00 purchase on 2025-02-03
               TV  -300.00  Ben bears 1/3 of the 900.00 purchase on 2025-02-03
          In all, Emil pays 300.00 €
               TV  300.00  Emil bears 1/3 of the 900.00 purchase on 2025-02-03
        """
  })
}
