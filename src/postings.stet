// A posting is one line of a person's account: what they get or owe for one item, and why.
import json { Json }
import time

pub data Posting {
  cause: Cause,
  cents: Int,                   // Positive if the person gets it, and negative if they owe it.
  is_taken_back: Bool = false,  // It undoes a posting of an earlier settlement.
}

// The first item that's bought under a name is its generation 1, the next is 2, and so on.
pub data ItemId { name: Text, generation: Int }

// The item's id is two fields here, since that's how it's saved.
pub data Cause { person: Text, item: Text, generation: Int = 1, date: time.Date, reason: Reason }

pub Cause is Json { omits_defaults = true }

pub fn Cause.new(person: Str, item: ItemId, date: time.Date, reason: Reason) -> Cause {
  Cause { person, item: item.name, generation: item.generation, date, reason }
}

pub fn Cause.item_id(self) -> ItemId { ItemId { name: @item, generation: @generation } }

pub type Reason =
  | paid(Bill)            // They put up the money, as one of `people`.
  | shared(Bill)          // They bear part of the cost, as one of `people`.
  | suffered(Bill)        // Someone broke what they owned, as one of `people`.
  | traded(Trade)         // Their share changed.
  | sold(Bill)            // What they owned was sold, and they're one of `people`.
  | bought(price: Int)    // They bought the item outright.
  | received(price: Int)  // An outsider bought the item, and gave them the money.

pub type BillKind = purchase | repair | damage | sale
pub data Bill { kind: BillKind, cents: Int, people: Int }

// A share is 1/n, and these give the n before and after. It's none for no share.
pub data Trade { value: Int, before: Int?, after: Int? }

pub spec fn total(postings: [Posting]) -> Int { postings.sum(posting => posting.cents) }

pub spec fn total_for(postings: [Posting], person: Text) -> Int {
  postings.sum(posting => if posting.cause.person == person { posting.cents } else { 0 })
}

pub spec fn total_of(postings: [Posting], cause: Cause) -> Int {
  postings.sum(posting => if posting.cause == cause { posting.cents } else { 0 })
}

pub spec fn are_about(postings: [Posting], item: ItemId, date: time.Date) -> Bool {
  every posting in postings {
    posting.cause.item_id() == item and posting.cause.date == date
  }
}

// The postings are all about this item and day, and nobody but these people is charged in them.
pub spec fn charges_only(
  postings: [Posting],
  item: ItemId,
  date: time.Date,
  people: [Text],
) -> Bool {
  every posting in postings {
    posting.cause.item_id() == item
      and posting.cause.date == date
      and (posting.cents >= 0 or people.has(posting.cause.person))
  }
}
