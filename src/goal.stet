// What a campaign is meant to get shoppers to do.
import json { Json }
import ./event { Attributes, Name }
import ./period { Period }

pub data Goal is Json { action: Name, attributes: Attributes = Map(), within: Period }

pub fn Goal.is_same_as(self, other: Goal) -> Bool {
  @action == other.action
    and @attributes == other.attributes
    and @within.length() == other.within.length()
}
