// The flat at one point in its history: who lives in which room, and what they own.
import time
import ./events { Breakage, Change, Event, Move, Purchase, Receipt, Repair, Sale, Stake, refusal }
import ./item { Item, Outlay, Status, are_distinct, is_price_of }
import ./postings { Cause, ItemId, Posting, are_about, total, total_of }

pub type Flat {
  pub readonly room_by_resident: Map<Text, Text> = Map(),
  pub readonly rooms: Set<Text> = Set(),
  pub readonly items: List<Item> = [],
  generations: Map<Text, Int> = Map(),        // How many items have been bought under each name.
  people: Set<Text> = Set(),                  // Everyone who has ever lived here.
  pub readonly opt_outs: Set<Stake> = Set(),  // Each is for the latest item of its name.
}
  // No two items that are in the flat have the same name. Of two that do have one, the earlier is
  // sold or broken, and its lines can be told from the later one's.
  claim every later in 0..@items.size {
    every earlier in 0..later {
      if @items[earlier].id.name == @items[later].id.name {
        is_broken_or_sold(@items[earlier])
          and @items[earlier].id.generation < @items[later].id.generation
      }
    }
  }

  // An item that's in the flat is the latest of its name.
  claim every item in @items {
    1 <= item.id.generation <= @generation_of(item.id.name)
      and (is_broken_or_sold(item) or @is_latest(item.id))
  }

  claim every _, count in @generations { count >= 1 }

spec fn is_broken_or_sold(item: Item) -> Bool { item.status is :sold(_) | :broken(_) }

pub spec fn Flat.generation_of(self, name: Text) -> Int { @generations.get(name) else 0 }

spec fn Flat.is_latest(self, id: ItemId) -> Bool { 1 <= id.generation == @generation_of(id.name) }

pub fn Flat.new() -> Flat { Flat {} }

pub fn Flat.resident_of(self, room: Str) -> Text? {
  @residents().first_where(person => @room_by_resident[person] == room)
}

spec fn Flat.is_user(self, person: Text, item: Text) -> Bool {
  @room_by_resident.has(person) and not @opt_outs.has(Stake { person, item })
}

spec fn Flat.has_user(self, item: Text) -> Bool {
  any person, _ in @room_by_resident { @is_user(person, item) }
}

spec fn Flat.belongs_to_users(self, item: Item) -> Bool {
  if item.status is :in_use and @has_user(item.id.name) {
    every person: Text { item.owners.has(person) == @is_user(person, item.id.name) }
  }
}

// The owners of an item in use are just the residents who haven't opted out of it, if there are
// any.
pub spec fn Flat.is_shared_out(self) -> Bool {
  every item in @items { @belongs_to_users(item) }
}

spec fn Flat.keeps_items_of(self, before: Flat, event: Event) -> Bool {
  @items.size >= before.items.size and every at, item in before.items {
    now = @items[at]
    keepers = if mends_or_breaks(event.change, item.id.name) {
      item.owners
    } else {
      item.keepers(event.date)
    }

    now.id == item.id
      and now.keepers(event.date) == keepers
      and now.status == status_after(item, event)
      and if sold_or_offered(event.change) == item.id.name {
        now.owners == keepers
      } else {
        (now.status is :in_use and @has_user(item.id.name))
          or now.owners == if changes_users(event.change) { keepers } else { item.owners }
      }
  }
}

spec fn status_after(item: Item, event: Event) -> Status {
  if is_broken_or_sold(item) { return item.status }
  match event.change {
    :offer(offer) if offer.item == item.id.name => :on_offer(event.date)
    :sale(sale) if sale.item == item.id.name => :sold(event.date)
    :breakage(breakage) if breakage.item == item.id.name => :broken(event.date)
    else => item.status
  }
}

// The item is sold or broken, or it's on offer and the event doesn't sell or break it.
spec fn is_set_aside(item: Item, event: Event) -> Bool {
  is_broken_or_sold(item)
    or (item.status is :on_offer(_) and status_after(item, event) is :on_offer(_))
}

spec fn leaves_alone(was: Item, now: Item, postings: [Posting]) -> Bool {
  identical(now, was) and every posting in postings { posting.cause.item_id() != was.id }
}

spec fn Flat.is_new(self, item: Item, purchase: Purchase) -> Bool {
  item.id.name == purchase.item and item.status is :in_use and every person: Text {
    item.owners.has(person) == (@room_by_resident.has(person) and not purchase.without.has(person))
  }
}

// Nobody is charged for an item they opted out of, nor for a time when they don't live here, unless
// nobody wants it and its trades are undone.
spec fn Flat.respects(self, postings: [Posting], date: time.Date) -> Bool {
  every posting in postings {
    posting.cause.date == date
      and @is_latest(posting.cause.item_id())
      and (posting.cents >= 0
        or @is_user(posting.cause.person, posting.cause.item)
        or not @has_user(posting.cause.item))
  }
}

pub spec fn Flat.reclaimable(self, cause: Cause) -> Int {
  @items.sum(item => item.reclaimable(cause))
}

// Even then, they only give back what those trades gave them.
spec fn Flat.only_reclaims(
  self,
  before: Flat,
  postings: [Posting],
  date: time.Date,
  cause: Cause,
) -> Bool {
  total_of(postings, cause) >= @reclaimable(cause) - before.reclaimable(cause)
    or (cause.date == date and @is_latest(cause.item_id()) and @is_user(cause.person, cause.item))
}

// The cause is the price of the event's sale, owed by a buyer who hasn't opted out, or by whoever
// received it from an outsider.
pub spec fn owes_price(event: Event, cause: Cause, is_opted_out: Bool) -> Bool {
  event.change is :sale(sale)
    and cause.date == event.date
    and is_price_of(sale, cause)
    and (sale.kind is :to_outsider(_) or not is_opted_out)
}

// The postings are remembered with the item's trades, and if nobody wants it, they cancel those.
spec fn Flat.tracks_trades(
  self,
  was: Item,
  now: Item,
  postings: [Posting],
  date: time.Date,
) -> Bool {
  every cause: Cause {
    if cause.item_id() == was.id {
      now.undoable(date, cause) == was.undoable(date, cause) + total_of(postings, cause)
        and (@has_user(was.id.name) or now.undoable(date, cause) == 0)
    }
  }
}

spec fn changes_users(change: Change) -> Bool { change is :move(_) | :opt_out(_) | :opt_in(_) }

spec fn sold_or_offered(change: Change) -> Text? {
  match change {
    :sale(sale) => sale.item
    :offer(offer) => offer.item
    else => none
  }
}

spec fn mends_or_breaks(change: Change, item: Text) -> Bool {
  (change is :repair(repair) and repair.item == item)
    or (change is :breakage(breakage) and breakage.item == item)
}

pub spec fn moves_in(change: Change, person: Text) -> Bool {
  change is :move(move) and any arrival in move.arrivals { arrival.person == person }
}

pub spec fn moves_out(change: Change, person: Text) -> Bool {
  change is :move(move) and move.leavers.has(person)
}

pub spec fn buys(change: Change, item: Text) -> Bool {
  change is :purchase(purchase) and purchase.item == item
}

// After the change, the person is opted out of the latest item of that name.
pub spec fn starts_opt_out(change: Change, opt_out: Stake) -> Bool {
  match change {
    :move(move) => move.opt_outs.has(opt_out)
    :purchase(purchase) => purchase.item == opt_out.item and purchase.without.has(opt_out.person)
    :opt_out(stake) => stake == opt_out
    :repair(_) | :breakage(_) | :opt_in(_) | :offer(_) | :sale(_) => false
  }
}

// The person opts in again, or the name passes to a new item.
pub spec fn ends_opt_out(change: Change, opt_out: Stake) -> Bool {
  change == :opt_in(opt_out) or buys(change, opt_out.item)
}

// Returns what each person gets or owes because of the event. Events have to come in order of date.
// A refusal may leave the flat half changed.
pub fn Flat.apply(edit self, event: Event) -> List<Posting> {
  proved require @is_shared_out()
  claim if succeeds {
    total(result) == 0
      and if sold_or_offered(event.change) is some(name) {
        any item in @items {
          item.id.name == name and @is_latest(item.id) and are_about(result, item.id, event.date)
        }
      } else {
        @respects(result, event.date)
      }
  }

  claim if succeeds {
    every cause: Cause {
      @only_reclaims(old self, result, event.date, cause)
        or (@is_latest(cause.item_id()) and owes_price(event, cause, @opt_outs.has(Stake {
          person: cause.person,
          item: cause.item,
        })))
    }
  }

  claim if succeeds { @is_shared_out() }

  // Only a purchase brings an item. It's for all who live here but those that it leaves out itself.
  claim if succeeds {
    if event.change is :purchase(purchase) {
      @items.size == (old @items).size + 1 and @is_new(@items[@items.size - 1], purchase)
    } else {
      @items.size == (old @items).size
    }
  }

  // A sale gives the owners exactly its price, and an offer only undoes the day's trades.
  claim if succeeds {
    every item in old @items {
      is_broken_or_sold(item) or match event.change {
        :sale(sale) if sale.item == item.id.name => item.settles_sale(sale, result, event.date)
        :offer(offer) if offer.item == item.id.name => item.undoes_trades(result, event.date)
        else => true
      }
    }
  }

  // No item is lost. One that's sold, offered or left with nobody who wants it goes back to those
  // who owned it that morning, or at its latest repair or breakage.
  claim if succeeds { @keeps_items_of(old self, event) }

  // Nobody pays or gets a cent for an item that's gone, or while it's on offer.
  claim if succeeds {
    every at, item in old @items {
      if is_set_aside(item, event) { leaves_alone(item, @items[at], result) }
    }
  }

  claim if succeeds and changes_users(event.change) {
    every at, item in old @items { @tracks_trades(item, @items[at], result, event.date) }
  }

  // An opt-out counts from the event that starts it until one that ends it.
  claim if succeeds {
    every stake: Stake {
      @opt_outs.has(stake)
        == (starts_opt_out(event.change, stake)
          or ((old @opt_outs).has(stake) and not ends_opt_out(event.change, stake)))
    }
  }

  // Only a move changes who lives here, and only a purchase changes which item a name means.
  claim if succeeds {
    every person: Text {
      @room_by_resident.has(person)
        == (moves_in(event.change, person)
          or ((old @room_by_resident).has(person) and not moves_out(event.change, person)))
    }
  }

  claim if succeeds {
    every name: Text {
      @generation_of(name) == (old self).generation_of(name) + Int(buys(event.change, name))
    }
  }

  match event.change {
    :move(move) => @move(move, event.date)
    :purchase(purchase) => @buy(purchase, event.date)
    :repair(repair) => @repair(repair, event.date)
    :breakage(breakage) => @write_off(breakage, event.date)
    :opt_out(stake) => @opt_out(stake, event.date)
    :opt_in(stake) => @opt_in(stake, event.date)
    :offer(offer) => @offer(offer.item, event.date)
    :sale(sale) => @sell(sale, event.date)
  }
}

fn Flat.move(edit self, move: Move, date: time.Date) -> List<Posting> {
  for at, leaver in move.leavers {
    invariant every person: Text {
      @room_by_resident.has(person)
        == ((old @room_by_resident).has(person) and not move.leavers[..at].has(person))
    }

    @move_out(leaver, date)
  }

  spec stayers = @room_by_resident
  for at, arrival in move.arrivals {
    invariant every person: Text {
      @room_by_resident.has(person)
        == (stayers.has(person) or any done in move.arrivals[..at] { done.person == person })
    }

    @move_in(arrival.person, arrival.room, date)
  }

  for stake in move.opt_outs { @check_stake(stake, date) }
  @opt_outs.extend(move.opt_outs)
  @hand_over_items(date)
}

fn Flat.move_out(edit self, person: Str, date: time.Date) {
  @check_resident(person, date)
  @room_by_resident.retain((resident, _) => resident != person)
}

fn Flat.move_in(edit self, person: Str, room: Str, date: time.Date) {
  if @room_by_resident.has(person) { fail refusal("{person} already lives here on {date}") }
  if @resident_of(room) is some(resident) {
    fail refusal("{resident} still lives in room {room} on {date}")
  }

  @room_by_resident[person] = room
  @rooms.add(room)
  @people.add(person)
}

fn Flat.buy(edit self, purchase: Purchase, date: time.Date) -> List<Posting> {
  Purchase { item: name, receipt, worthless_on, without } = purchase
  if @items.any(item => item.id.name == name and not item.status.is_gone()) {
    fail refusal("there's already an item called {name}, so this one needs another name")
  }

  @check_payers(receipt, date)
  @opt_outs.retain(stake => stake.item != name)
  @opt_outs.extend(without.map(person => Stake { person, item: name }))
  prove every person: Text {
    @is_user(person, name) == (@room_by_resident.has(person) and not without.has(person))
  }

  prove every item in @items {
    is_broken_or_sold(item) or every person: Text {
      @is_user(person, item.id.name) == (old self).is_user(person, item.id.name)
    }
  }

  prove if (old self).is_shared_out() { @is_shared_out() }
  owners = @users_of(name)
  if owners.is_empty() { fail refusal("nobody is here to share {name} on {date}") }

  @generations.get_or_insert(name, 0) += 1
  id = ItemId { name, generation: @generations[name] }
  item = Item(id, owners, Outlay { price: receipt.price, made_on: date, worthless_on })
  postings = item.share_bill(:purchase, receipt, owners, date)
  @items.push(item)
  postings
}

fn Flat.repair(edit self, repair: Repair, date: time.Date) -> List<Posting> {
  Repair { item: name, receipt, kind } = repair
  at = @find_item_in_use(name, date)
  @check_payers(receipt, date)

  // The repair is for those who own the item now. If the trades that made them its owners were
  // undone later today, they'd have paid for someone else's item.
  @items[at].confirm_trades(date)
  if kind is :damage(culprit) {
    @check_culprit(culprit, name, date)
    return @items[at].share_bill(:repair, receipt, [culprit], date)
  }

  // Owners who have left or opted out, and are only waiting for a buyer, pay for nothing more.
  users = @users_of(name)
  edit item = @items[at]
  if not item.owners.all(owner => users.has(owner)) {
    fail refusal("nobody is here to share {name} on {date}")
  }

  if kind is :improvement(worthless_on) {
    item.improve(Outlay { price: receipt.price, made_on: date, worthless_on })
  }

  item.share_bill(:repair, receipt, item.owners, date)
}

fn Flat.write_off(edit self, breakage: Breakage, date: time.Date) -> List<Posting> {
  at = @find_remaining_item(breakage.item, date)
  var postings = List<Posting>()
  if breakage.culprit is some(culprit) {
    @check_culprit(culprit, breakage.item, date)
    postings = @items[at].compensation(culprit, date)
  }

  @items[at].write_off(date)
  postings
}

fn Flat.offer(edit self, name: Str, date: time.Date) -> List<Posting> {
  at = @find_item_in_use(name, date)
  @items[at].offer(date)
}

fn Flat.sell(edit self, sale: Sale, date: time.Date) -> List<Posting> {
  at = @find_remaining_item(sale.item, date)
  @check_has_moved_in(sale.person, date)

  // Someone who has an outsider's money only hands it on, so they may have opted out.
  if sale.kind is :to_flatmate(_) { @check_not_opted_out(sale.person, sale.item) }
  @items[at].sell(sale, date)
}

fn Flat.opt_out(edit self, stake: Stake, date: time.Date) -> List<Posting> {
  @check_stake(stake, date)
  if not @opt_outs.add(stake) {
    fail refusal("{stake.person} has already opted out of {stake.item} on {date}")
  }

  @hand_over_items(date)
}

fn Flat.opt_in(edit self, stake: Stake, date: time.Date) -> List<Posting> {
  @check_stake(stake, date)
  if not @opt_outs.has(stake) {
    fail refusal("{stake.person} already shares {stake.item} on {date}")
  }

  @opt_outs.retain(other => other != stake)
  @hand_over_items(date)
}

// Passes each item that's in use to its users, or if it has none, undoes its trades of that day.
fn Flat.hand_over_items(edit self, date: time.Date) -> List<Posting> {
  claim total(result) == 0 and @respects(result, date)
  claim identical(self, Flat { ..old self, items: @items }) and @items.size == (old @items).size
  claim @is_shared_out() and every cause: Cause { @only_reclaims(old self, result, date, cause) }
  claim every at, item in old @items {
    @items[at].id == item.id
      and @items[at].status == item.status
      and (item.status is :in_use or leaves_alone(item, @items[at], result))
      and @items[at].keepers(date) == item.keepers(date)
      and (@has_user(item.id.name) or @items[at].owners == item.keepers(date))
      and @tracks_trades(item, @items[at], result, date)
  }

  var postings = List<Posting>()
  for at in 0..@items.size {
    invariant every done in 0..at { @belongs_to_users(@items[done]) }
    invariant every left in at..@items.size {
      identical(@items[left], (old @items)[left]) and every cause: Cause {
        if cause.item_id() == @items[left].id { total_of(postings, cause) == 0 }
      }
    }

    invariant every done in 0..at {
      @tracks_trades((old @items)[done], @items[done], postings, date)
    }

    invariant every other, item in old @items {
      if item.status is not :in_use { leaves_alone(item, @items[other], postings) }
    }

    if @items[at].status is not :in_use { continue }
    users = @users_of(@items[at].id.name)
    postings.append(@items[at].hand_over(users, date))
  }

  postings
}

// The residents who haven't opted out of the item.
pub fn Flat.users_of(self, item: Str) -> List<Text> {
  claim are_distinct(result)
  claim every person: Text { result.has(person) == @is_user(person, item) }
  claim result.is_empty() == not @has_user(item)

  @residents().filter(person => not @opt_outs.has(Stake { person, item }))
}

// A name means the latest item that was bought under it.
fn Flat.find_item(self, name: Str, date: time.Date) -> Int {
  @items.find_last_where(item => item.id.name == name)
    else fail refusal("there's no item called {name} on {date}")
}

fn Flat.find_remaining_item(self, name: Str, date: time.Date) -> Int {
  at = @find_item(name, date)
  match @items[at].status {
    :in_use | :on_offer(_) => at
    :broken(on) => fail refusal(broken_text(name, on))
    :sold(on) => fail refusal(sold_text(name, on))
  }
}

pub fn broken_text(name: Str, on: time.Date) -> Text { "{name} broke beyond repair on {on}" }
pub fn sold_text(name: Str, on: time.Date) -> Text { "{name} was sold on {on}" }

fn Flat.find_item_in_use(self, name: Str, date: time.Date) -> Int {
  at = @find_remaining_item(name, date)
  if @items[at].status is :on_offer(since) {
    fail refusal("{name} has been on offer since {since}")
  }

  at
}

fn Flat.check_culprit(self, person: Str, item: Str, date: time.Date) {
  @check_resident(person, date)
  @check_not_opted_out(person, item)
}

fn Flat.check_not_opted_out(self, person: Str, item: Str) {
  if @opt_outs.has(Stake { person, item }) {
    fail refusal("{person} opted out of {item}, and can't be charged for it")
  }
}

fn Flat.check_stake(self, stake: Stake, date: time.Date) {
  @check_resident(stake.person, date)
  _ = @find_item(stake.item, date)
}

pub fn Flat.residents(self) -> List<Text> { @room_by_resident.keys() }

fn Flat.check_resident(self, person: Str, date: time.Date) {
  if not @room_by_resident.has(person) { fail refusal("{person} doesn't live here on {date}") }
}

fn Flat.check_has_moved_in(self, person: Str, date: time.Date) {
  if not @people.has(person) { fail refusal("{person} hasn't moved in by {date}") }
}

// A payer may have left, as when a receipt is dated on the day of their move.
fn Flat.check_payers(self, receipt: Receipt, date: time.Date) {
  for payer in receipt.payers {
    @check_has_moved_in(payer, date)
    if receipt.payers.count(other => other == payer) > 1 {
      fail refusal("{payer} is named twice as a payer")
    }
  }
}
