// Moving in and out, and what happens on a day when everyone leaves.
import server/scenarios
import ../main { error_of, output_of, with_flat, with_tv, with_washer }

with scenarios

test "a move is remembered, however the names are typed" {
  with_flat(() => {
    expect output_of("move --on 2022-01-01 --out dora --in Emil=4") == """
      Entry 2, 2022-01-01: Dora moves out, Emil moves into room 4

      Nothing to pay.
      """
    expect error_of("move --on 2022-02-01 --out Dora") == "Dora doesn't live here on 2022-02-01"
  })
}

test "a newcomer pays the leaver" {
  with_washer(() => {
    expect output_of("move --on 2021-10-28 --out Dora --in Emil=4") == """
      Entry 3, 2021-10-28: Dora moves out, Emil moves into room 4

      Settlement 3
        1. Emil pays Dora 96.75 €
             washer  96.75  Emil buys 1/4 of its value of 387.00
      """
  })
}

test "the last one to move out on a day doesn't pay for the others' shares" {
  with_flat(() => {
    _ = output_of("buy washer 480 --paid-by Anna --lasts 8y --on 2022-10-05")
    for person in ["Anna", "Ben", "Cem"] { _ = output_of("move --out {person} --on 2024-04-01") }
    _ = output_of("paid 3")
    earlier = ["3", "4", "5"].map(number => output_of("show {number}"))
    expect output_of("move --out Dora --on 2024-04-01") == """
      Entry 6, 2024-04-01: Dora moves out

      Correction 6
        1. Anna pays Dora 97.66 €
             washer  97.66  taken back: Anna sells 1/4 of its value of 390.63
        2. Ben pays Dora 97.66 €
             washer  -32.55  taken back: Ben goes from 1/4 to 1/3 of its value of 390.63
             washer  130.21  taken back: Ben sells 1/3 of its value of 390.63
        3. Cem pays Dora 97.66 €
             washer  -32.55  taken back: Cem goes from 1/4 to 1/3 of its value of 390.63
             washer  -65.10  taken back: Cem goes from 1/3 to 1/2 of its value of 390.63
             washer  195.31  taken back: Cem sells 1/2 of its value of 390.63
        In all, Dora gets 292.98 €
             washer   32.56  taken back: Dora goes from 1/4 to 1/3 of its value of 390.63
             washer   65.11  taken back: Dora goes from 1/3 to 1/2 of its value of 390.63
             washer  195.31  taken back: Dora goes from 1/2 to all of its value of 390.63
      """
    expect ["3", "4", "5"].map(number => output_of("show {number}")) == earlier
    expect output_of("shares --on 2024-04-01").ends_with("""
      washer, worth 390.63 €
        Anna  1/4  97.66  waiting for a buyer
        Ben   1/4  97.66  waiting for a buyer
        Cem   1/4  97.66  waiting for a buyer
        Dora  1/4  97.65  waiting for a buyer
      """)
  })
}

test "the last opt-out of a day undoes its sales, back to a repair" {
  with_tv("--without Dora --lasts 3y", () => {
    for command in ["opt-out Anna TV", "repair TV 40 --paid-by Ben", "opt-out Ben TV"] {
      _ = output_of("{command} --on 2024-01-10")
    }

    expect output_of("opt-out Cem TV --on 2024-01-10") == """
      Entry 6, 2024-01-10: Cem opts out of TV

      Correction 6
        1. Ben pays Cem 100.04 €
             TV  100.04  taken back: Ben sells 1/2 of its value of 200.09
      """
  })
}

test "a sale stands if it's from an earlier day, or a resident still wants the item" {
  with_tv("--without Dora --lasts 3y", () => {
    _ = output_of("buy sofa 400 --paid-by Ben --on 2023-01-10")
    _ = output_of("move --out Anna --on 2024-01-09")
    _ = output_of("move --out Ben --on 2024-01-10")
    printed = output_of("move --out Cem --on 2024-01-10")
    expect printed.contains("taken back: Ben sells 1/2 of its value of 200.09")
    expect printed.count("taken back") == 2 and not printed.contains("Anna")
    expect output_of("shares --on 2024-01-10").contains("Dora  all  320.04")
  })
}
