// Short ways to write the values that the tests of pure functions need.
import ./event { Event, Name }

pub fn hour(count: Int) -> Moment { Moment.epoch() + count * 1h }

// Reads a history such as "view/boots@1 cart@5", where each word is an action, perhaps a category,
// and an hour. The word is the event's id too.
pub fn history(words: Str) -> List<Event> { words.words().map(read_event) }

fn read_event(word: Str) -> Event {
  (what, when) = word.cut('@')
  (action, category) = what.cut('/')
  at = hour(when?.to_int() else panic("an event needs an hour"))
  var event = Event { id: word, action, at }
  if category is some(name) { event.attributes["category"] = name }
  event
}
