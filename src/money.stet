// Amounts of money, which are whole cents everywhere but on the screen.

type Euros = Decimal(2)

// What one receipt can be for. The upper end, a billion euros, keeps the arithmetic within an Int.
pub type Price = Int where 1 <= it <= 100_000_000_000

// The time from one date to a later one. The calendar ends with the year 9999.
pub type Days = Int where 0 <= it <= 10_000 * 366

// Reads euros, such as "399", "399.90" or "399,90". Three digits after the mark are refused, since
// "1.200" is twelve hundred euros in Leipzig.
pub fn read_price(text: Str) -> Price? {
  with_point = text.replace(",", ".")
  (_, places) = with_point.cut('.')
  if places is some(digits) and digits.size > 2 { return none }
  if not with_point.bytes.all(byte => byte.is_digit() or byte == '.') { return none }
  euros = try Euros.read(with_point)
  Price.of(euros.units)
}

pub fn euros(cents: Int) -> Text { Euros.units(cents).text() }

pub spec fn nth_part(cents: Int, count: Int, at: Int) -> Int {
  require count >= 1

  cents / count + if at < cents % count { 1 } else { 0 }
}

// Divides an amount into equal parts. The odd cents go to the first ones.
pub fn split(cents: Int, count: Int) -> List<Int> {
  require cents >= 0, count >= 1
  claim result.size == count and result.sum() == cents
  claim every part in result { 0 <= cents / count <= part <= cents / count + 1 }
  claim every at, part in result { part == nth_part(cents, count, at) }

  even_part = cents / count
  odd_cents = cents % count
  var parts = List<Int>()
  for at in 0..count {
    invariant parts.size == at and parts.sum() == at * even_part + min(at, odd_cents)

    parts.push(if at < odd_cents { even_part + 1 } else { even_part })
  }

  parts
}

// What's left of a price after `age` days, if it falls to nothing in `life` days. Rounds down.
pub fn remaining_value(price: Price, age: Days, life: Days) -> Int {
  claim 0 <= result <= price
  claim if age == 0 and life > 0 { result == price }
  claim if age >= life { result == 0 }

  // It's less than a cent below the straight line, and never above it.
  claim if age < life { 0 <= price * (life - age) - result * life < life }

  if age >= life { 0 } else { price * (life - age) / life }
}

pub proof fn value_never_rises(price: Price, age: Days, later_age: Days, life: Days) {
  require age <= later_age
  claim remaining_value(price, later_age, life) <= remaining_value(price, age, life)
}
