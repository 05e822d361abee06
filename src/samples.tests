// Short ways to write the values that tests need.
import ./audience { Step, Wait }
import ./campaign { Campaign, Entry, Policy }
import ./event { Event }
import ./goal { Goal }
import ./holdout { Percent }
import ./limits { Limit, Limits }

pub const open_policy = Policy { limits: [], holdout_percent: 0 }
pub const daily = Limit { contacts: 1, per: :days(1) }
pub const weekly = Limit { contacts: 1, per: :days(7) }
pub const once_a_minute = Limit { contacts: 1, per: :minutes(1) }
pub const no_purchase = Wait { action: "purchase", within: :days(3) }
pub const purchase = Goal { action: "purchase", within: :days(7) }

// The audience from SPEC.md, to be contacted at most once a week.
pub const boots = Campaign {
  active: true,
  priority: 10,
  audience: [
    Step { action: "view", attributes: Map.of_pairs([("category", "boots")]), times: 2 },
    Step { action: "cart", then_no: [no_purchase] },
  ],
  limits: [weekly],
  holdout_percent: 0,
}

// A campaign for everyone who has filled a cart, however often they're contacted.
pub const for_carts = Campaign {
  active: true,
  priority: 1,
  audience: [Step { action: "cart" }],
  limits: [],
  holdout_percent: 0,
}

// A campaign for everyone who has viewed anything.
pub fn for_viewers(
  id: Str,
  priority: Int,
  caps: Limits = [],
  holdout_percent: Percent = 0,
) -> Entry {
  Entry {
    id,
    campaign: Frozen.of(Campaign {
      active: true,
      priority,
      audience: [Step { action: "view" }],
      limits: caps,
      holdout_percent,
    }),
  }
}

pub fn hour(count: Int) -> Moment { Moment.epoch() + count * 1h }

// Reads a history such as "view/boots@1 cart@5", where each word is an action, perhaps a category,
// and an hour. The word is the event's id too.
pub fn history(words: Str) -> List<Event> { dated_history(words, hour) }

// The same, where `date_of` says what time a word's number stands for.
pub fn dated_history(words: Str, date_of: fn(Int) -> Moment) -> List<Event> {
  words.words().map(word => read_event(word, date_of))
}

fn read_event(word: Str, date_of: fn(Int) -> Moment) -> Event {
  (what, when) = word.cut('@')
  (action, category) = what.cut('/')
  at = date_of(when?.to_int() else panic("an event needs a time"))
  var event = Event { id: word, action, at }
  if category is some(name) { event.attributes["category"] = name }
  event
}
