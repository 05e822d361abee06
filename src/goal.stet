// What a campaign is meant to get shoppers to do.
import json { Json }
import ./event { Attributes, Name }
import ./period { Period }

pub data Goal is Json { action: Name, attributes: Attributes = Map(), within: Period }
