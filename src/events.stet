// What flatmates record. Everything else is worked out from these.
import time
import ./money { Price }

pub data Event { date: time.Date, change: Change }

pub type Change =
  | move(Move)
  | purchase(Purchase)
  | repair(Repair)
  | breakage(Breakage)
  | opt_out(Stake)
  | opt_in(Stake)
  | offer(Offer)
  | sale(Sale)

// Everyone whom the change names.
pub fn Change.people(self) -> List<Text> {
  match self {
    :move(move) => move.leavers
      + move.arrivals.map(arrival => arrival.person)
      + move.opt_outs.map(stake => stake.person)
    :purchase(purchase) => purchase.receipt.payers + purchase.without
    :repair(repair) if repair.kind is :damage(culprit) => repair.receipt.payers + [culprit]
    :repair(repair) => repair.receipt.payers
    :breakage(breakage) if breakage.culprit is some(culprit) => [culprit]
    :opt_out(stake) | :opt_in(stake) => [stake.person]
    :sale(sale) => [sale.person]
    :breakage(_) | :offer(_) => []
  }
}

// Everyone who leaves or arrives on one day, so that a newcomer can pay the leaver directly.
pub data Move { leavers: List<Text> = [], arrivals: List<Arrival> = [], opt_outs: List<Stake> = [] }

pub fn Move.moves_in(self, person: Str) -> Bool {
  @arrivals.any(arrival => arrival.person == person)
}

pub data Arrival { person: Text, room: Text }

// One person's part in an item, which they can opt out of or into.
pub data Stake { person: Text, item: Text }

// `without` may name people who came later, since a receipt may be recorded after they did.
pub data Purchase {
  item: Text,
  receipt: Receipt,
  worthless_on: time.Date,
  without: List<Text> = [],
}

pub data Repair { item: Text, receipt: Receipt, kind: RepairKind }

pub type RepairKind =
  | upkeep  // The owners bear the cost, and the item's value stays as it was.
  | improvement(worthless_on: time.Date)  // They bear it, and it adds to the value.
  | damage(culprit: Text)  // One person bears it.

// The item is beyond repair. A culprit owes its owners what it was worth.
pub data Breakage { item: Text, culprit: Text? }

// The item's owners keep their shares until it's sold or broken.
pub data Offer { item: Text }

// The item is gone, and the person owes its owners the price.
pub data Sale { item: Text, person: Text, kind: SaleKind }

pub type SaleKind =
  | to_flatmate(price: Price?)  // The person buys it. With no price, that's at the day's value.
  | to_outsider(price: Price)   // Someone else has bought it, and the person has the money.

// The payers put up equal parts of the price.
pub data Receipt { price: Price, payers: List<Text> } where payers.size >= 1

// The reason that something can't be recorded, in words for the person who tried.
pub data Refusal { message: Text }

pub fn refusal(message: Str) -> Refusal { Refusal { message } }
