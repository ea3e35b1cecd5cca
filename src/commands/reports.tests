// What shares, log, show, owed and paid print.
import server/scenarios
import ../main { error_of, output_of, with_no_book, with_washer }

with scenarios

test "shares shows an empty room, and who carries its share" {
  with_washer(() => {
    _ = output_of("move --on 2021-10-28 --out Dora")
    expect output_of("shares --on 2021-10-31") == """
      Rooms on 2021-10-31
        1  Anna
        2  Ben
        3  Cem
        4  (empty)

      washer, worth 386.00 €
        Anna  1/3  128.67
        Ben   1/3  128.67
        Cem   1/3  128.66
      """
    expect output_of("shares --on 2020-01-01") == "Nobody has moved in by 2020-01-01."
  })
}

test "shares shows the last owners of an empty flat" {
  with_washer(() => {
    _ = output_of("move --on 2021-10-28 --out Anna --out Ben --out Cem --out Dora")
    expect output_of("shares --on 2021-10-28").contains("Ben   1/4  96.75  waiting for a buyer")
  })
}

test "log lists the entries, and show prints one again" {
  with_washer(() => {
    printed = output_of("move --on 2021-10-28 --out Dora --in Emil=4")
    expect output_of("show 3") == printed
    expect output_of("log") == """
      1  2021-01-01: Anna moves into room 1, Ben moves into room 2, Cem moves into room 3, Dora moves into room 4
      2  2021-01-01: washer bought for 487.00 €, paid by Anna, to last until 2025-01-01
      3  2021-10-28: Dora moves out, Emil moves into room 4
      """
    number = each(0, 4, -1, Int.min_value())
    expect error_of("show {number}") == "there's no entry {number}"
  })
}

test "there's nothing to show before the first move" {
  with_no_book(() => {
    expect error_of(each("log", "shares", "show 1")).starts_with("there's no book yet")
  })
}

test "payments are owed until they're marked as paid" {
  with_washer(() => {
    _ = output_of("move --on 2021-10-28 --out Dora --in Emil=4")
    _ = output_of("paid 2 2")
    expect output_of("owed") == """
      Settlement 2 (partly paid)
        1. Ben pays Anna 121.75 €
        3. Dora pays Anna 121.75 €
      Settlement 3
        1. Emil pays Dora 96.75 €
      """
    expect output_of("paid 2") == "Settlement 2 (paid)"
    for _ in 0..2 { expect output_of("paid 3 1") == "Settlement 3 (paid)" }
    expect output_of("owed") == "Everything is paid."
  })
}

test "only a payment that exists can be paid" {
  with_washer(() => {
    expect error_of("paid 3") == "there's no entry 3"
    expect error_of("paid 1") == "entry 1 has nothing to pay"
    payment = each(0, 4)
    expect error_of("paid 2 {payment}") == "settlement 2 has no payment {payment}"
  })
}
