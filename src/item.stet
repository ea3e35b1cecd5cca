// One jointly owned thing: who owns it, what it's worth, and who owes what when that changes.
import time
import ./events { Receipt, Sale }
import ./money { Price, nth_part }
import ./postings {
  Bill, BillKind, Cause, ItemId, Posting, Reason, Trade, are_about, charges_only, total, total_of,
}

// Money that went into an item. Its value falls in a straight line between the two dates.
pub data Outlay { price: Price, made_on: time.Date, worthless_on: time.Date }

// The price times the part of its life that's left, rounded down.
spec fn worth(outlay: Outlay, date: time.Date) -> Int {
  life = outlay.worthless_on.day_number() - outlay.made_on.day_number()
  left = outlay.worthless_on.day_number() - date.day_number()
  if 0 < left <= life { outlay.price * left / life } else { 0 }
}

fn Outlay.value_on(self, date: time.Date) -> Int {
  claim 0 <= result <= @price
  claim result == worth(self, date)

  if date < @made_on or date >= @worthless_on { return 0 }
  age = time.days_between(@made_on, date)
  money.remaining_value(@price, age, time.days_between(@made_on, @worthless_on))
}

// An item's buy-ins and payouts of one day, since its latest purchase, repair or breakage. They're
// undone if it's sold, offered or left with nobody who wants it, or the order in which the day's
// moves were recorded would decide who owns it.
type Trades { date: time.Date, first_owners: List<Text>, postings: List<Posting> = [] }

// Shares only change hands while an item is in use.
pub type Status = in_use | on_offer(since: time.Date) | broken(on: time.Date) | sold(on: time.Date)

pub fn Status.is_gone(self) -> Bool { self is :broken(_) | :sold(_) }

// The owners have equal shares. Their order decides who gets the odd cents.
pub type Item {
  pub readonly id: ItemId,
  pub readonly owners: List<Text>,
  pub readonly status: Status = :in_use,
  outlays: List<Outlay>,
  trades: Trades,
}
  claim @owners.size >= 1 and are_distinct(@owners)
  claim @trades.first_owners.size >= 1 and are_distinct(@trades.first_owners)
  claim total(@trades.postings) == 0 and are_about(@trades.postings, @id, @trades.date)
  claim @status is :in_use or (@trades.postings.is_empty() and @trades.first_owners == @owners)

// Who would own the item if it were left unwanted on that day.
pub spec fn Item.keepers(self, date: time.Date) -> [Text] {
  if @trades.date == date { @trades.first_owners } else { @owners }
}

// What would then be undone under one cause.
pub spec fn Item.undoable(self, date: time.Date, cause: Cause) -> Int {
  if @trades.date == date { total_of(@trades.postings, cause) } else { 0 }
}

// The most that undoing trades could take back under one cause.
pub spec fn Item.reclaimable(self, cause: Cause) -> Int {
  max(total_of(@trades.postings, cause), 0)
}

pub spec fn Item.undoes_trades(self, postings: [Posting], date: time.Date) -> Bool {
  every cause: Cause { total_of(postings, cause) == -@undoable(date, cause) }
}

// The postings undo the day's trades, give each of those who owned the item before them an equal
// part of the price, with the odd cents first, and charge the whole price to whoever the sale
// names.
pub spec fn Item.settles_sale(self, sale: Sale, postings: [Posting], date: time.Date) -> Bool {
  owners = @keepers(date)
  first = postings.size - owners.size - 1
  if first < 0 { return false }
  parts = postings[first..postings.size - 1]
  charge = postings[postings.size - 1]
  price = total(parts)
  @undoes_trades(postings[..first], date)
    and (every seat, part in parts {
      part.cause.person == owners[seat] and part.cents == nth_part(price, owners.size, seat)
    })
    and charge.cause.person == sale.person
    and charge.cents == -price
    and match sale.kind {
      :to_flatmate(some(typed)) | :to_outsider(typed) => price == typed
      :to_flatmate(none) => price == @outlays.sum(outlay => worth(outlay, date))
    }
}

// The cause is the price that the sale's person owes.
pub spec fn is_price_of(sale: Sale, cause: Cause) -> Bool {
  cause.item == sale.item and cause.person == sale.person and match sale.kind {
    :to_flatmate(_) => cause.reason is :bought(_)
    :to_outsider(price) => cause.reason == :received(price)
  }
}

pub spec fn are_distinct(people: [Text]) -> Bool {
  every person in people { people.count_of(person) == 1 }
}

// One owner's share, which is 1/`out_of` of the item and is worth `cents`.
pub data Share { person: Text, out_of: Int, cents: Int }

pub fn Item.new(id: ItemId, owners: [Text], outlay: Outlay) -> Item {
  require owners.size >= 1
  proved require are_distinct(owners)

  Item {
    id,
    owners,
    outlays: [outlay],
    trades: Trades { date: outlay.made_on, first_owners: owners },
  }
}

pub fn Item.value_on(self, date: time.Date) -> Int {
  claim result >= 0
  claim result == @outlays.sum(outlay => worth(outlay, date))

  @outlays.sum(outlay => outlay.value_on(date))
}

pub fn Item.shares_on(self, date: time.Date) -> List<Share> {
  // The shares add up to the whole, both as fractions and in cents.
  claim result.size >= 1 and every share in result { share.out_of == result.size }
  claim result.sum(share => share.cents) == @value_on(date)
  claim result.map(share => share.person) == @owners

  // They're equal to within a cent.
  claim every share in result {
    every other in result { share.cents <= other.cents + 1 }
  }

  share_out(@value_on(date), @owners)
}

// The bearers share a bill equally, and the payers, who put up equal parts, get theirs back.
pub fn Item.share_bill(
  self,
  kind: BillKind,
  receipt: Receipt,
  bearers: [Text],
  date: time.Date,
) -> List<Posting> {
  require bearers.size >= 1
  claim total(result) == 0
  claim charges_only(result, @id, date, bearers)

  Receipt { price, payers } = receipt
  paid = Reason.paid(Bill { kind, cents: price, people: payers.size })
  shared = Reason.shared(Bill { kind, cents: price, people: bearers.size })
  credits = share_out(price, seated_like(bearers, payers))
    .map(share => @posting(share.person, date, paid, share.cents))
  charges =
    share_out(price, bearers).map(share => @posting(share.person, date, shared, -share.cents))
  credits + charges
}

// The culprit pays each owner what their share is worth.
pub fn Item.compensation(self, culprit: Str, date: time.Date) -> List<Posting> {
  claim total(result) == 0
  claim charges_only(result, @id, date, [culprit])

  value = @value_on(date)
  shared = Reason.shared(Bill { kind: :damage, cents: value, people: 1 })
  suffered = Reason.suffered(Bill { kind: :damage, cents: value, people: @owners.size })
  var postings =
    share_out(value, @owners).map(share => @posting(share.person, date, suffered, share.cents))
  postings.push(@posting(culprit, date, shared, -value))
  postings
}

pub fn Item.improve(edit self, outlay: Outlay) { @outlays.push(outlay) }

pub fn Item.write_off(edit self, date: time.Date) {
  @outlays.clear()
  @confirm_trades(date)
  @status = :broken(date)
}

// The day's trades are undone, and those who owned the item before them wait for a buyer.
pub fn Item.offer(edit self, date: time.Date) -> List<Posting> {
  claim total(result) == 0 and are_about(result, @id, date)
  claim @id == (old self).id and @status == :on_offer(date) and @owners == (old self).keepers(date)
  claim (old self).undoes_trades(result, date) and @outlays == old @outlays
  claim every cause: Cause { total_of(result, cause) >= -(old self).reclaimable(cause) }

  postings = @undo_trades(date)
  @status = :on_offer(date)
  postings
}

// The day's trades are undone, and those who owned the item before them share its price.
pub fn Item.sell(edit self, sale: Sale, date: time.Date) -> List<Posting> {
  proved require sale.item == @id.name
  claim total(result) == 0 and are_about(result, @id, date)
  claim @id == (old self).id and @status == :sold(date) and @owners == (old self).keepers(date)
  claim (old self).settles_sale(sale, result, date)
  claim every cause: Cause {
    total_of(result, cause) >= -(old self).reclaimable(cause)
      or (cause.item_id() == @id and cause.date == date and is_price_of(sale, cause))
  }

  var postings = @undo_trades(date)
  price: Int = match sale.kind {
    :to_flatmate(some(typed)) | :to_outsider(typed) => typed
    :to_flatmate(none) => @value_on(date)
  }

  sold = Reason.sold(Bill { kind: :sale, cents: price, people: @owners.size })
  owed: Reason = if sale.kind is :to_flatmate(_) { :bought(price) } else { :received(price) }
  postings.append(
    share_out(price, @owners).map(share => @posting(share.person, date, sold, share.cents))
  )
  postings.push(@posting(sale.person, date, owed, -price))
  @outlays.clear()
  @status = :sold(date)
  postings
}

// The trades so far stand, whatever else happens that day.
pub fn Item.confirm_trades(edit self, date: time.Date) {
  @trades = Trades { date, first_owners: @owners }
}

// Passes the item to the people who now use it. If there are none, the day's trades are undone, and
// those who owned it before them keep it until someone comes who can buy it from them.
pub fn Item.hand_over(edit self, users: [Text], date: time.Date) -> List<Posting> {
  proved require are_distinct(users) and @status is :in_use
  claim total(result) == 0
  claim @id == (old self).id and @status == old @status and are_about(result, @id, date)
  claim @keepers(date) == (old self).keepers(date)
  claim if users.is_empty() { @owners == @keepers(date) } else { is_permutation(@owners, users) }

  // Each trade is remembered, and if nobody wants the item, all of them are undone to the cent.
  claim every cause: Cause {
    @undoable(date, cause) == (old self).undoable(date, cause) + total_of(result, cause)
      and if users.is_empty() { @undoable(date, cause) == 0 }
  }

  // Only users are charged, except to take back what a trade gave someone.
  claim users.is_empty() or charges_only(result, @id, date, users)
  claim every cause: Cause {
    total_of(result, cause) >= @reclaimable(cause) - (old self).reclaimable(cause)
      or (cause.item_id() == @id and cause.date == date and users.has(cause.person))
  }

  // If as many come as go, those who stay neither pay nor get a cent.
  claim if users.size == (old @owners).size {
    every posting in result {
      not (users.has(posting.cause.person) and (old @owners).has(posting.cause.person))
    }
  }

  if users.is_empty() { return @undo_trades(date) }
  if @trades.date != date { @confirm_trades(date) }
  postings = @trade_to(users, date)
  @trades.postings.extend(postings)
  postings
}

// Gives the item back to those who owned it before that day's trades. An earlier day's stand.
fn Item.undo_trades(edit self, date: time.Date) -> List<Posting> {
  claim total(result) == 0 and are_about(result, @id, date)
  claim (old self).undoes_trades(result, date) and @owners == (old self).keepers(date)
  claim identical(self, Item {
    ..old self,
    owners: @owners,
    trades: Trades { date, first_owners: @owners },
  })

  claim every cause: Cause { total_of(result, cause) >= -(old self).reclaimable(cause) }

  if @trades.date != date { @confirm_trades(date) }
  postings = @trades.postings.map(posting => Posting { ..posting, cents: -posting.cents })
  @owners = @trades.first_owners
  @trades.postings.clear()
  postings
}

// Shares change hands at the day's value.
fn Item.trade_to(edit self, users: [Text], date: time.Date) -> List<Posting> {
  require users.size >= 1
  proved require are_distinct(users) and @status is :in_use
  claim total(result) == 0 and charges_only(result, @id, date, users)
  claim identical(self, Item { ..old self, owners: @owners }) and is_permutation(@owners, users)

  // If as many come as go, those who stay neither pay nor get a cent.
  claim if users.size == (old @owners).size {
    every posting in result {
      not (users.has(posting.cause.person) and (old @owners).has(posting.cause.person))
    }
  }

  value = @value_on(date)
  sellers = copy @owners
  @owners = seated_like(sellers, users)

  gains = gains_from_trade(value, sellers, @owners).entry_list()
  prove every seat, person in sellers {
    if users.size == sellers.size and users.has(person) {
      held_by(share_out(value, sellers), person) == held_by(share_out(value, @owners), person)
    }
  } by {
    holds_one_share(share_out(value, sellers), sellers, seat)
    if users.size == sellers.size { holds_one_share(share_out(value, @owners), @owners, seat) }
  }

  var postings = List<Posting>()
  for at, gain in gains {
    invariant total(postings) == gains[..at].sum(other => other.value)

    if gain.value == 0 { continue }
    trade = Trade { value, before: out_of(gain.key, sellers), after: out_of(gain.key, @owners) }
    postings.push(@posting(gain.key, date, :traded(trade), gain.value))
  }

  postings
}

spec fn held_by(shares: [Share], person: Text) -> Int {
  shares.sum(share => if share.person == person { share.cents } else { 0 })
}

proof fn holds_one_share(shares: [Share], people: [Text], seat: Int) {
  require are_distinct(people), 0 <= seat < people.size, shares.size == people.size
  require every at, share in shares { share.person == people[at] }
  claim held_by(shares, people[seat]) == shares[seat].cents
}

// What each person's old share is worth, less what their new one is.
fn gains_from_trade(value: Int, sellers: [Text], buyers: [Text]) -> Map<Text, Int> {
  require value >= 0, sellers.size >= 1, buyers.size >= 1
  claim result.values().sum() == 0
  claim every person, cents in result { cents >= 0 or buyers.has(person) }
  claim every person: Text {
    (result.get(person) else 0)
      == held_by(share_out(value, sellers), person) - held_by(share_out(value, buyers), person)
  }

  var gains = Map<Text, Int>()
  sold = share_out(value, sellers)
  for at, share in sold {
    invariant gains.values().sum() == sold[..at].sum(other => other.cents)
    invariant every person: Text { (gains.get(person) else 0) == held_by(sold[..at], person) }

    gains.get_or_insert(share.person, 0) += share.cents
  }

  bought = share_out(value, buyers)
  for at, share in bought {
    invariant gains.values().sum() == value - bought[..at].sum(other => other.cents)
    invariant every person: Text {
      (gains.get(person) else 0) == held_by(sold, person) - held_by(bought[..at], person)
    }

    gains.get_or_insert(share.person, 0) -= share.cents
  }

  gains
}

fn Item.posting(self, person: Str, date: time.Date, reason: Reason, cents: Int) -> Posting {
  Posting { cause: Cause(person, @id, date, reason), cents }
}

fn out_of(person: Str, owners: [Text]) -> Int? {
  if owners.has(person) { owners.size } else { none }
}

fn share_out(cents: Int, people: [Text]) -> List<Share> {
  require cents >= 0, people.size >= 1
  claim result.sum(share => share.cents) == cents
  claim result.size == people.size
  claim every at, share in result {
    share.person == people[at]
      and share.out_of == people.size
      and share.cents >= 0
      and share.cents == nth_part(cents, people.size, at)
  }

  parts = money.split(cents, people.size)
  List.filled_by(people.size, at => Share {
    person: people[at],
    out_of: people.size,
    cents: parts[at],
  })
}

// Orders `people` so that each keeps the place that they have in `seats`, where that's possible. So
// when one person replaces another, no odd cent moves between those who stay.
fn seated_like(seats: [Text], people: [Text]) -> List<Text> {
  claim is_permutation(result, people)
  claim if are_distinct(seats) {
    every seat, person in seats {
      if seat < people.size and people.has(person) { result[seat] == person }
    }
  }

  var seated = copy people
  for seat, person in seats.first_items(people.size) {
    // Nobody who has been seated is moved again.
    invariant if are_distinct(seats) {
      every done in 0..seat {
        if people.has(seats[done]) { seated[done] == seats[done] }
      }
    }

    if seated.find(person) is some(at) { seated.swap(seat, at) }
  }

  seated
}
