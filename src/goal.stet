// What a campaign is meant to get shoppers to do.
import json { Json }
import ./event { Attributes, Event, Name }
import ./period { Period }

pub data Goal is Json { action: Name, attributes: Attributes = Map(), within: Period }

pub fn Goal.is_same_as(self, other: Goal) -> Bool {
  @action == other.action
    and @attributes == other.attributes
    and @within.length() == other.within.length()
}

pub fn Goal.is_met(self, enrolled_at: Moment, events: [Event]) -> Bool {
  length = @within.length()
  events.any(event => 0s < event.at - enrolled_at <= length and event.fits(@action, @attributes))
}
