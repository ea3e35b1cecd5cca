// What flatmates record. Everything else is worked out from these.
import time
import ./money { Price }

pub data Event { date: time.Date, change: Change }

pub type Change = move(Move) | purchase(Purchase)

// Everyone who leaves or arrives on one day, so that a newcomer can pay the leaver directly.
pub data Move { leavers: List<Text> = [], arrivals: List<Arrival> = [] }
pub data Arrival { person: Text, room: Text }

pub data Purchase { item: Text, receipt: Receipt, worthless_on: time.Date }

// The payers put up equal parts of the price.
pub data Receipt { price: Price, payers: List<Text> } where payers.size >= 1

// The reason that something can't be recorded, in words for the person who tried.
pub data Refusal { message: Text }

pub fn refusal(message: Str) -> Refusal { Refusal { message } }
