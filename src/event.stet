// One thing that a shopper did.
import json { Json }

pub type Name = Text where 1 <= it.size <= 200
pub type Attributes = Map<Text, Text>

pub data Event is Json { id: Name, action: Name, at: Moment, attributes: Attributes = Map() }

// An event may have more attributes than the ones that are asked for.
pub fn Event.fits(self, action: Str, attributes: Attributes) -> Bool {
  claim result
    == (@action == action and every name, value in attributes { @attributes.get(name) == value })

  @action == action and attributes.all((name, value) => @attributes.get(name) == value)
}

test "an event fits its action and any of its attributes" {
  attributes: Attributes = Map.of_pairs([("category", "boots"), ("color", "red")])
  event = Event { id: "1", action: "view", at: Moment.epoch(), attributes }
  expect event.fits("view", Map()) and event.fits("view", attributes)
  expect event.fits("view", Map.of_pairs([("color", "red")]))
  expect not event.fits("cart", attributes)
  expect not event.fits("view", Map.of_pairs([("color", "red"), ("category", "hats")]))
  expect not event.fits("view", Map.of_pairs([("size", "")]))
}
