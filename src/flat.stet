// The flat at one point in its history: who lives in which room, and what they own.
import time
import ./events { Event, Move, Purchase, Receipt, refusal }
import ./item { Item, Outlay }
import ./postings { Posting, total }

pub type Flat {
  pub readonly room_by_resident: Map<Text, Text> = Map(),
  pub readonly rooms: Set<Text> = Set(),
  pub readonly items: List<Item> = [],
  pub readonly people: Set<Text> = Set(),  // Everyone who has ever lived here.
}

pub fn Flat.new() -> Flat { Flat {} }

pub fn Flat.resident_of(self, room: Str) -> Text? {
  @residents().first_where(person => @room_by_resident[person] == room)
}

// Returns what each person gets or owes because of the event. Events have to come in order of date.
// A refusal may leave the flat half changed.
pub fn Flat.apply(edit self, event: Event) -> List<Posting> {
  claim if succeeds { total(result) == 0 }

  match event.change {
    :move(move) => @move(move, event.date)
    :purchase(purchase) => @buy(purchase, event.date)
  }
}

fn Flat.move(edit self, move: Move, date: time.Date) -> List<Posting> {
  claim if succeeds { total(result) == 0 }

  for leaver in move.leavers { @move_out(leaver, date) }
  for arrival in move.arrivals { @move_in(arrival.person, arrival.room, date) }

  residents = @residents()
  var postings = List<Posting>()
  for edit item in @items {
    invariant total(postings) == 0

    postings.append(item.hand_over(residents, date))
  }

  postings
}

fn Flat.move_out(edit self, person: Str, date: time.Date) {
  @check_resident(person, date)
  @room_by_resident.retain((resident, _) => resident != person)
}

fn Flat.move_in(edit self, person: Str, room: Str, date: time.Date) {
  if @room_by_resident.has(person) { fail refusal("{person} already lives here on {date}") }
  if @resident_of(room) is some(resident) {
    fail refusal("{resident} still lives in room {room} on {date}")
  }

  @room_by_resident[person] = room
  @rooms.add(room)
  @people.add(person)
}

fn Flat.buy(edit self, purchase: Purchase, date: time.Date) -> List<Posting> {
  claim if succeeds { total(result) == 0 }

  Purchase { item: name, receipt, worthless_on } = purchase
  if @items.any(item => item.name == name) {
    fail refusal("there's already an item called {name}, so this one needs another name")
  }

  @check_payers(receipt, date)
  owners = @residents()
  if owners.is_empty() { fail refusal("nobody is here to share {name} on {date}") }

  item = Item(name, owners, Outlay { price: receipt.price, made_on: date, worthless_on })
  postings = item.share_bill(:purchase, receipt.price, receipt.payers, date)
  @items.push(item)
  postings
}

fn Flat.residents(self) -> List<Text> { @room_by_resident.keys() }

fn Flat.check_resident(self, person: Str, date: time.Date) {
  if not @room_by_resident.has(person) { fail refusal("{person} doesn't live here on {date}") }
}

// A payer may have left, as when a receipt is dated on the day of their move.
fn Flat.check_payers(self, receipt: Receipt, date: time.Date) {
  for payer in receipt.payers {
    if not @people.has(payer) { fail refusal("{payer} hasn't moved in by {date}") }
    if receipt.payers.count(other => other == payer) > 1 {
      fail refusal("{payer} is named twice as a payer")
    }
  }
}
