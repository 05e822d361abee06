// What a campaign is meant to get shoppers to do.
import json { Json }
import ./enrollment { Status }
import ./event { Attributes, Event, Name }
import ./period { Period }

pub data Goal is Json { action: Name, attributes: Attributes = Map(), within: Period }

pub fn Goal.is_same_as(self, other: Goal) -> Bool {
  @action == other.action
    and @attributes == other.attributes
    and @within.length() == other.within.length()
}

// What a history that's complete up to `as_of` makes of a pending enrollment.
pub fn Goal.status_of(self, enrolled_at: Moment, events: [Event], as_of: Moment) -> Status {
  claim (result is :pending) == (as_of - enrolled_at < @within.length())
  claim (result is :converted)
    == (result is not :pending and any event in events {
      0s < event.at - enrolled_at <= @within.length() and event.fits(@action, @attributes)
    })

  if as_of - enrolled_at < @within.length() { return :pending }
  ends = enrolled_at + @within.length()
  is_met = events.any(event => enrolled_at < event.at <= ends and event.fits(@action, @attributes))
  if is_met { :converted } else { :not_converted }
}
