// The shoppers' histories that are submitted for decisions or for a trial.
import error
import json { Json }
import ./event { Event }
import ./id { Id }

pub const max_shoppers = 10_000

// An event that was sent twice would otherwise pass for something done twice.
pub type History = List<Event>
  where Set.of(it.map(event => event.id)).size == it.size, "can't have two events with the same id"

// `opted_out` has no default, so that forgetting it isn't taken for consent.
pub data Shopper is Json { id: Id, opted_out: Bool, events: History }

pub type Shoppers = List<Shopper>
  where it.size <= max_shoppers and Set.of(it.map(shopper => shopper.id)).size == it.size,
    "must be at most 10,000 shoppers, with different ids"

pub data Batch is Json { shoppers: Shoppers, as_of: Moment? = none }

// The time up to which the histories are complete.
pub fn Batch.complete_until(self, now: Moment) -> Moment {
  // A caller can't end a waiting period early.
  claim if succeeds { result <= now }

  as_of = @as_of else return now
  if as_of > now {
    fail error.with_field(error.bad_request("can't be in the future"), "as_of")
  }

  as_of
}
