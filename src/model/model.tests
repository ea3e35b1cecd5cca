// A slow model of the book, which the tests in this folder compare it with.
//
// The model has no buy-ins or payouts. It lives through the days, and charges each one's loss of
// value to that day's owners. Everything is worthless by the last day, so a person's payments have
// to come to what they put up, less what they used, apart from what a sale gains or loses. It
// counts in fractions of a cent, and never rounds.
import ../money { Price }

pub type Person = anna | ben | cem | dora | emil
pub type People = List<Person> where it.size <= 3
pub type Skips = List<(Person, Thing)> where it.size <= 2
pub type Thing = washer | sofa
pub type Day = Int where 0 <= it <= 9

// What lasts a short time can wear out before the last move.
pub table Life | days: Int {
  long         | 12
  short        | 4
}

// The model's units in a cent. That divides by any life, and then by any number of people.
pub const cent = 12 * 60

// A receipt is for the test's price, or for half of it.
pub data Paper { payer: Person, co_payers: People = [], is_half: Bool = false }

pub fn Paper.payers(self) -> List<Person> { [@payer] + @co_payers }

pub fn Paper.cents(self, price: Price) -> Price {
  if @is_half { (price + 1) / 2 } else { price }
}

pub type Deed =
  | swap(leavers: People, newcomers: People, Skips)
  | buy(Thing, Paper, Life, without: People)
  | mend(Thing, Paper, adds_value: Life?)
  | mend_damage(Thing, Paper, culprit: Person)
  | wreck(Thing, culprit: Person?)
  | opt_out(Person, Thing)
  | opt_in(Person, Thing)
  | offer(Thing)
  | sell(Thing, Person, Deal)

// A typed price is the test's price.
pub type Deal = at_value | at_price | to_outsider

pub data Line { number: Int, day: Day, deed: Deed }

data Impossible {}

fn need(condition: Bool) {
  if not condition { fail Impossible {} }
}

pub data Wear { line: Int, units_a_day: Int, days_left: Int }

pub data Owned {
  owners: List<Person>,
  keepers: List<Person>,  // The owners this morning, or at today's latest bill or breakage.
  wears: List<Wear>,
  is_gone: Bool = false,
  is_on_offer: Bool = false,
}

fn Owned.value(self) -> Int { @wears.sum(wear => wear.units_a_day * wear.days_left) }

pub data Model {
  price: Price,
  flatmates: List<Person>,  // Everyone who moves in, on any day.
  here: List<Person> = [],
  seen: List<Person> = [],
  outs: List<(Person, Thing)> = [],
  things: Map<Thing, Owned> = Map(),  // The latest of each kind.
  gone: List<(Thing, Owned)> = [],    // All that were broken or sold, in that order.
  units: List<Int> = [0, 0, 0, 0, 0],
  leeway: List<Int> = [0, 0, 0, 0, 0],  // How far rounding can have taken each person from that.
  line: Int = 0,                        // The number of the line that's being acted out.
  // For each receipt's line, those who put up the money, bore it or owned what it bought.
  concerned: Set<(Int, Person)> = Set(),
  bought: List<Thing> = [],
  // For each line that opts out of a thing or into it, which one of its kind that was.
  meant: Map<(Int, Thing), Int> = Map(),
  strays: Set<Int> = Set(),  // The lines that do so when that one is broken or sold.
}

fn Model.choose(edit self, thing: Thing) {
  need(@things.has(thing))
  @meant[(@line, thing)] = @bought.count(other => other == thing)
  if not @is_whole(thing) { @strays.add(@line) }
}

fn Model.concern(edit self, line: Int, people: [Person]) {
  for person in people { @concerned.add((line, person)) }
}

fn Model.charge(edit self, people: [Person], units: Int) {
  for person in people { @units[Int(person)] -= units / people.size }
}

// The book rounds down each of the `wears` in an amount, and then each of `out_of` parts of it
// either way.
fn Model.allow(edit self, person: Person, out_of: Int, wears: Int) {
  @leeway[Int(person)] += (wears + out_of - 1) * cent / out_of
}

fn Model.split_bill(edit self, people: [Person], units: Int) {
  @charge(people, units)
  @concern(@line, people)
  for person in people { @allow(person, people.size, 0) }
}

// Credits a receipt to its payers, and returns its amount.
fn Model.put_up(edit self, paper: Paper) -> Int {
  payers = paper.payers()
  need(payers.all(payer => @seen.has(payer)) and once_each(payers) == payers)
  units = paper.cents(@price) * cent
  @split_bill(payers, -units)
  units
}

fn once_each(people: [Person]) -> List<Person> { Set.of(people).keys() }

// The users bear the cost as the value falls, but the book splits it among them at once.
fn Model.invest(edit self, thing: Thing, units: Int, life: Life) {
  @things[thing].wears.push(Wear {
    line: @line,
    units_a_day: units / life.days,
    days_left: life.days,
  })

  users = @users(thing)
  for person in users { @allow(person, users.size, 0) }
}

fn Model.users(self, thing: Thing) -> List<Person> {
  @here.filter(person => not @outs.has((person, thing)))
}

fn Model.is_whole(self, thing: Thing) -> Bool {
  @things.get(thing) is some(owned) and not owned.is_gone
}

fn Model.is_in_use(self, thing: Thing) -> Bool {
  @is_whole(thing) and not @things[thing].is_on_offer
}

fn Model.act(edit self, deed: Deed) {
  match deed {
    :swap(leavers, newcomers, skips) => {
      for person in leavers {
        need(@here.has(person))
        @here.retain(other => other != person)
      }

      for person in newcomers {
        need(not @here.has(person))
        @here.push(person)
        @seen.push(person)
      }

      for (person, thing) in skips {
        @choose(thing)
        need(@here.has(person))
        @outs.push((person, thing))
      }
    }
    :buy(thing, paper, life, without) => {
      need(without.all(person => @flatmates.has(person)))
      @outs = @outs.filter(out => out.1 != thing) + without.map(person => (person, thing))
      need(not @is_whole(thing) and not @users(thing).is_empty())
      units = @put_up(paper)
      @things[thing] = Owned { owners: @users(thing), keepers: @users(thing), wears: [] }
      @bought.push(thing)
      @invest(thing, units, life)
    }
    :mend(thing, paper, adds_value) => {
      need(@is_in_use(thing) and not @users(thing).is_empty())
      units = @put_up(paper)
      if adds_value is some(life) {
        @invest(thing, units, life)
      } else {
        @split_bill(@users(thing), units)
      }
    }
    :mend_damage(thing, paper, culprit) => {
      need(@is_in_use(thing) and @users(thing).has(culprit))
      units = @put_up(paper)
      @split_bill([culprit], units)
    }
    :wreck(thing, culprit) => {
      need(@is_whole(thing))
      if culprit is some(person) {
        need(@users(thing).has(person))
        @pass_on(thing, [person])
      }

      @give_up(thing)
    }
    :opt_out(person, thing) => {
      @choose(thing)
      need(@users(thing).has(person))
      @outs.push((person, thing))
    }
    :opt_in(person, thing) => {
      @choose(thing)
      need(@here.has(person) and @outs.has((person, thing)))
      @outs.retain(out => out != (person, thing))
    }
    :offer(thing) => {
      need(@is_in_use(thing))
      @things[thing].owners = @things[thing].keepers
      @things[thing].is_on_offer = true
    }
    :sell(thing, person, deal) => @sell(thing, person, deal)
  }

  if deed is :mend(thing, _, _) | :mend_damage(thing, _, _) | :wreck(thing, _) {
    @things[thing].keepers = @things[thing].owners
  }

  for thing in @things.keys() {
    if not @is_in_use(thing) { continue }
    if @users(thing).is_empty() {
      @things[thing].owners = @things[thing].keepers
    } else {
      @pass_on(thing, @users(thing))
    }
  }
}

// The owners lose what the thing is still worth.
fn Model.give_up(edit self, thing: Thing) {
  owned = copy @things[thing]
  @charge(owned.owners, owned.value())
  @things[thing] = Owned { ..owned, wears: [], is_gone: true }
  @gone.push((thing, @things[thing]))
}

fn Model.sell(edit self, thing: Thing, person: Person, deal: Deal) {
  need(@is_whole(thing) and @seen.has(person))
  need(deal is :to_outsider or not @outs.has((person, thing)))
  @things[thing].owners = @things[thing].keepers
  owned = copy @things[thing]
  units = if deal is :at_value { owned.value() } else { @price * cent }
  @charge([person], units)
  @charge(owned.owners, -units)
  @give_up(thing)

  // Only a price that's left to the value has anything to do with the receipts.
  wears = owned.wears.filter(_ => deal is :at_value)
  for wear in wears { @concern(wear.line, [person]) }
  @allow(person, 1, wears.size)
  for owner in owned.owners { @allow(owner, owned.owners.size, wears.size) }
}

// Someone whose fraction stays the same gets no leeway.
fn Model.pass_on(edit self, thing: Thing, buyers: [Person]) {
  Owned { owners: sellers, keepers: _, wears, is_gone: _, is_on_offer: _ } = copy @things[thing]
  @things[thing].owners = buyers
  if wears.is_empty() { return }
  for wear in wears { @concern(wear.line, buyers) }
  for person in Person.all {
    if sellers.size == buyers.size and sellers.has(person) and buyers.has(person) { continue }
    if sellers.has(person) { @allow(person, sellers.size, wears.size) }
    if buyers.has(person) { @allow(person, buyers.size, wears.size) }
  }
}

fn Model.pass_night(edit self) {
  for thing in @things.keys() {
    owned = copy @things[thing]
    @charge(owned.owners, owned.wears.sum(one => one.units_a_day))
    @things[thing].keepers = owned.owners
    @things[thing].wears = owned.wears
      .map(one => Wear { ..one, days_left: one.days_left - 1 })
      .filter(one => one.days_left > 0)
  }
}

pub fn Model.fitted(self, deed: Deed) -> Deed {
  match deed {
    :swap(leavers, newcomers, skips) => {
      going = once_each(leavers).filter(person => @here.has(person))
      staying = @here.filter(person => not going.has(person))
      coming = once_each(newcomers).filter(person => not staying.has(person))
      :swap(
        going,
        coming,
        skips.filter(((person, thing)) => coming.has(person) and @is_whole(thing)),
      )
    }
    :buy(thing, paper, life, without) =>
      :buy(thing, @fitted_paper(paper), life, without.filter(person => @flatmates.has(person)))
    :mend(thing, paper, adds_value) => :mend(thing, @fitted_paper(paper), adds_value)
    :mend_damage(thing, paper, culprit) => :mend_damage(thing, @fitted_paper(paper), culprit)
    :wreck(_, _) | :opt_out(_, _) | :opt_in(_, _) | :offer(_) | :sell(_, _, _) => deed
  }
}

fn Model.fitted_paper(self, paper: Paper) -> Paper {
  payers = once_each(paper.payers()).filter(payer => @seen.has(payer))
  payer = payers.first() else return Paper { payer: :anna, is_half: paper.is_half }
  Paper { payer, co_payers: payers[1..], is_half: paper.is_half }
}

fn newcomers_in(deed: Deed) -> List<Person> {
  :swap(_, newcomers, _) = deed else return []
  newcomers
}

// Everything has worn out by then.
pub const last_day = 21

// The model on a day's evening, or none if that history can't have happened.
pub fn lived(lines: [Line], price: Price, until: Int = last_day) -> Model? {
  var model = Model { price, flatmates: lines.flat_map(line => newcomers_in(line.deed)) }
  for day in 0..=until {
    model.pass_night()
    for line in lines {
      if line.day == day {
        model.line = line.number
        model.act(line.deed) catch _ { return none }
      }
    }
  }

  model
}
