// Putting an entry right with --replaces, and what that keeps. For opt-outs under a name that's
// been used again, see choices.tests.
import time
import server/scenarios
import ../helpers { day }
import ../main {
  Flatmate, Flatmates, buy_tv, emil_replaces_dora, error_of, output_of, replaced_with, run_all,
  with_flat, with_tv, with_washer,
}

with scenarios

test "a wrong price is replaced, though later entries depend on it" {
  with_washer(() => {
    _ = output_of("repair washer 40 --paid-by Ben --on 2021-01-01")
    _ = output_of("move --on 2021-10-28 --out Dora --in Emil=4")
    _ = output_of("paid 4")
    printed = output_of("buy washer 974 --paid-by Anna --lasts 4y --replaces 2")
    expect printed.starts_with("Entry 5, 2021-01-01: washer bought for 974.00 €")
    expect printed.contains("""
      4. Emil pays Anna 96.75 €
             washer  -96.75  taken back: Emil buys 1/4 of its value of 387.00 on 2021-10-28
             washer  193.50  Emil buys 1/4 of its value of 774.00 on 2021-10-28
      """)
    expect output_of("show 2").contains("Settlement 2 (withdrawn)")
    expect error_of("broke washer --replaces 2") == "entry 2 was already cancelled by entry 5"
  })
}

test "a paid move whose date was wrong is corrected by the difference" {
  with_washer(() => {
    _ = output_of("move --on 2021-10-28 --out Dora --in Emil=4")
    _ = output_of("paid 3")
    printed = output_of("move --on 2021-10-31 --out Dora --in Emil=4 --replaces 3")
    expect printed.contains("Correction 4\n  1. Dora pays Emil 0.25 €\n")
  })
}

test "every kind of entry can replace another, and keeps its day" {
  with_washer(() => {
    _ = output_of("opt-out Ben washer --on 2021-06-01")
    _ = output_of("repair washer 40 --paid-by Cem --on 2021-10-28")
    command = each(
      "move --out Dora",
      "buy sofa 10 --paid-by Cem",
      "repair washer 50 --paid-by Cem",
      "broke washer",
      "opt-out Dora washer",
      "opt-in Ben washer",
      "offer washer",
      "sell washer --to Dora",
    )
    printed = output_of("{command} --replaces 4")
    expect printed.starts_with("Entry 5, 2021-10-28: ")
      and printed.contains("in place of entry 4\n")
    expect not output_of("owed").contains("Settlement 4")
  })
}

test "putting a price right keeps the purchase's opt-outs and lifespan" {
  with_tv("--without Dora --lasts 3y", () => {
    _ = output_of("paid 2")
    expect output_of("buy TV 330 --paid-by Ben --replaces 2") == """
      Entry 3, 2023-01-10: TV bought for 330.00 €, paid by Ben, to last until 2026-01-10, without Dora, in place of entry 2

      Correction 3
        1. Anna pays Ben 10.00 €
             TV  -100.00  taken back: Anna bears 1/3 of the 300.00 purchase
             TV   110.00  Anna bears 1/3 of the 330.00 purchase
        2. Cem pays Ben 10.00 €
             TV  -100.00  taken back: Cem bears 1/3 of the 300.00 purchase
             TV   110.00  Cem bears 1/3 of the 330.00 purchase
        In all, Ben gets 20.00 €
             TV  -300.00  taken back: Ben paid all of the 300.00 purchase
             TV   100.00  taken back: Ben bears 1/3 of the 300.00 purchase
             TV   330.00  Ben paid all of the 330.00 purchase
             TV  -110.00  Ben bears 1/3 of the 330.00 purchase
      """
  })
}

test "putting a move's day right keeps its opt-outs" {
  with_flat(() => {
    run_all([buy_tv, emil_replaces_dora])
    expect output_of("move --on 2024-05-01 --out Dora --in Emil=4 --replaces 3") == """
      Entry 4, 2024-05-01: Dora moves out, Emil moves into room 4, Emil opts out of TV, in place of entry 3

      Settlement 3 is withdrawn, since none of it was marked as paid.
      Anyone who did pay should be given that money back.

      Correction 4
        1. Anna pays Dora 18.47 €
             TV  18.47  Anna goes from 1/4 to 1/3 of its value of 221.63
        2. Ben pays Dora 18.47 €
             TV  18.47  Ben goes from 1/4 to 1/3 of its value of 221.63
        3. Cem pays Dora 18.46 €
             TV  18.46  Cem goes from 1/4 to 1/3 of its value of 221.63
        In all, Dora gets 55.40 €
             TV  55.40  Dora sells 1/4 of its value of 221.63
      """
  })
}

test "--afresh lets someone in who was left out" {
  with_tv("--without Dora --lasts 3y", () => {
    _ = output_of("paid 2")
    _ = output_of("buy TV 330 --paid-by Ben --replaces 2")
    expect output_of("buy TV 330 --paid-by Ben --replaces 3 --afresh") == """
      Entry 4, 2023-01-10: TV bought for 330.00 €, paid by Ben, to last until 2028-01-10, in place of entry 3

      Settlement 3 is withdrawn, since none of it was marked as paid.
      Anyone who did pay should be given that money back.

      Correction 4
        1. Dora pays Ben 47.50 €
             TV  -300.00  taken back: Ben paid all of the 300.00 purchase
             TV   100.00  taken back: Ben bears 1/3 of the 300.00 purchase
             TV   330.00  Ben paid all of the 330.00 purchase
             TV   -82.50  Ben bears 1/4 of the 330.00 purchase
        2. Dora pays Anna 17.50 €
             TV  100.00  taken back: Anna bears 1/3 of the 300.00 purchase
             TV  -82.50  Anna bears 1/4 of the 330.00 purchase
        3. Dora pays Cem 17.50 €
             TV  100.00  taken back: Cem bears 1/3 of the 300.00 purchase
             TV  -82.50  Cem bears 1/4 of the 330.00 purchase
        In all, Dora pays 82.50 €
             TV  82.50  Dora bears 1/4 of the 330.00 purchase
      """
  })
}

// For each command that has --afresh, a command line, some options that a replacement would keep,
// and the heading without them.
table Kind | command: Str                | kept: Str                  | bare_heading: Str {
  move     | "move --in Emil=5"          | "--opt-out Emil=TV"        | "Emil moves into room 5"
  buy      | "buy sofa 9 --paid-by Ben"  | "--without Cem --lasts 1y" | "sofa bought for 9.00 €, paid by Ben, to last until 2029-01-10"
  improve  | "repair TV 9 --paid-by Ben" | "--lasts 1y"               | "TV repaired for 9.00 €, paid by Ben"
  mend     | "repair TV 9 --paid-by Ben" | "--fault Cem"              | "TV repaired for 9.00 €, paid by Ben"
  broke    | "broke TV"                  | "--fault Cem"              | "TV broken"
}

test "--afresh, or an entry of another kind, keeps only the day" {
  with_tv("--without Dora --lasts 3y", () => {
    first = each(Kind.all)
    second = each(Kind.all)
    _ = output_of("{first.command} {first.kept} --on 2024-01-10")
    afresh = if first.command == second.command { " --afresh" } else { "" }
    expect replaced_with("{second.command}{afresh}", 3, "2024-01-10") == second.bare_heading
  })
}

test "--afresh needs --replaces" {
  with_tv("--without Dora --lasts 3y", () => {
    expect error_of("{each(Kind.all).command} --afresh", 2).contains("--afresh needs --replaces")
  })
}

test "a refusal that's due to something kept says that --afresh drops it" {
  with_flat(() => {
    run_all([buy_tv, emil_replaces_dora])
    expect error_of("move --out Dora --in Emilio=4 --replaces 3")
      == "Emil doesn't live here on 2024-04-01. --afresh drops what was kept from entry 3"
    _ = output_of("repair TV 40 --paid-by Ben --fault Dora --on 2024-01-01")
    expect error_of("repair TV 40 --paid-by Ben --on 2024-05-01 --replaces 4")
      == "Dora doesn't live here on 2024-05-01. --afresh drops what was kept from entry 4"
    _ = output_of("buy piano 900 --paid-by Ben --lasts 7975y --on 2024-01-01")
    expect error_of("buy piano 900 --paid-by Ben --on 2025-01-01 --replaces 5")
      == "it can't last beyond the year 9999. --afresh drops what was kept from entry 5"

    // It would be refused afresh too, but for another reason.
    expect error_of("move --out Dora --in Emilio=4 --opt-out Emilio=sofa --replaces 3")
      .ends_with("--afresh drops what was kept from entry 3")
  })
}

test "a refusal that's due to something typed doesn't suggest --afresh" {
  with_tv("--without Dora --lasts 3y", () => {
    expect error_of("buy TV 330 --paid-by Emil --replaces 2")
      == "Emil hasn't moved in by 2023-01-10"
  })
}

test "a kept lifespan is used even where the usual five years would be too long" {
  with_tv("--without Dora --lasts 3y", () => {
    command = "buy TV 300 --paid-by Ben --on 9996-01-01 --replaces 2"
    expect error_of("{command} --afresh") == "it can't last beyond the year 9999"
    expect output_of(command).contains("to last until 9999-01-01")
  })
}

// A month's end is cut short in a shorter month, which mustn't cost a kept lifespan a month.
table Start | day: Str {
  mid_month | "2023-01-10"
  month_end | "2023-01-31"
  leap_day  | "2024-02-29"
}

type Months = Int where 1 <= it <= 30

fn months_after(start: Start, months: Int) -> time.Date {
  day(start.day).plus_months(months) else panic("that's far from the year 9999")
}

// The options of one replacement. Each kind of entry takes those that it has.
data Retyping {
  out: Flatmates,
  lasts: Months?,
  fault: Flatmate?,
  start: Start?,
  is_other_item: Bool,
}

type Retypings = List<Retyping> where it.size <= 4

fn Retyping.item(self) -> Str {
  if @is_other_item { "radio" } else { "TV" }
}

fn Retyping.on_option(self) -> Text { @start.map(start => " --on {start.day}") else "" }
fn Retyping.lasts_option(self) -> Text { @lasts.map(months => " --lasts {months}m") else "" }
fn Retyping.fault_option(self) -> Text { @fault.map(person => " --fault {person.name}") else "" }

test "a purchase keeps its opt-outs and lifespan, however it's put right" (retypings: Retypings) {
  set_time_limit(120s)
  with_tv("--without Dora --lasts 3y", () => {
    var out = Set.of(["Dora"]), months = 36, start = Start.mid_month
    for at, typed in retypings {
      out.extend(typed.out.map(person => person.spelled))
      months = typed.lasts else months
      start = typed.start else start
      options = typed.out.map(person => " --without {person.name}").join("")
        + typed.lasts_option()
        + typed.on_option()
      expect replaced_with("buy {typed.item()} 330 --paid-by Ben{options}", 2 + at, start.day)
        == "{typed.item()} bought for 330.00 €, paid by Ben, to last until {months_after(start, months)}, without {out.keys().join(" and ")}"
    }
  })
}

const buy_radio = "buy radio 300 --paid-by Ben --on 2022-01-01"

test "a move keeps its opt-outs, however it's put right" (retypings: Retypings) {
  set_time_limit(120s)
  with_flat(() => {
    run_all([buy_tv, buy_radio, "move --in Emil=5 --opt-out Dora=TV --on 2023-01-10"])
    var out = Set<Text>.of(["Dora opts out of TV"]), start = Start.mid_month
    for at, typed in retypings {
      out.extend(typed.out.map(person => "{person.spelled} opts out of {typed.item()}"))
      start = typed.start else start
      options = typed.out.map(person => " --opt-out {person.name}={typed.item()}").join("")
        + typed.on_option()
      expect replaced_with("move --in Emil=6{options}", 4 + at, start.day)
        == "Emil moves into room 6, {out.keys().join(", ")}"
    }
  })
}

test "a repair keeps its lifespan or its culprit, unless either is typed" (retypings: Retypings) {
  set_time_limit(120s)
  with_flat(() => {
    run_all([buy_tv, buy_radio, "repair TV 40 --paid-by Ben --on 2023-01-10"])
    var months: Months? = none, fault: Flatmate? = none, start = Start.mid_month
    for at, drawn in retypings {
      typed = if drawn.lasts is none { drawn } else { Retyping { ..drawn, fault: none } }
      if typed.lasts is not none or typed.fault is not none {
        months = typed.lasts
        fault = typed.fault
      }

      start = typed.start else start
      options = typed.lasts_option() + typed.fault_option() + typed.on_option()
      expect replaced_with("repair {typed.item()} 50 --paid-by Ben{options}", 4 + at, start.day)
        == "{typed.item()} repaired for 50.00 €, paid by Ben"
          + (months.map(count => ", to last until {months_after(start, count)}") else "")
          + (fault.map(person => ", after damage by {person.spelled}") else "")
    }
  })
}

test "a breakage keeps its culprit, unless one is typed" (retypings: Retypings) {
  set_time_limit(120s)
  with_flat(() => {
    run_all([buy_tv, buy_radio, "broke TV --on 2023-01-10"])
    var fault: Flatmate? = none, start = Start.mid_month
    for at, typed in retypings {
      fault = typed.fault else fault
      start = typed.start else start
      expect replaced_with(
        "broke {typed.item()}{typed.fault_option()}{typed.on_option()}",
        4 + at,
        start.day,
      ) == "{typed.item()} broken" + (fault.map(person => " by {person.spelled}") else "")
    }
  })
}
