// Limits on how often a shopper is contacted.
import json { Json }
import ./period { Period }

pub type Allowance = Int where it >= 1

// At most this many contacts in any stretch of time of this length.
pub data Limit is Json { contacts: Allowance, per: Period }

pub type Limits = List<Limit> where it.size <= 10

// Whether there's room for one more contact. One that's dated after `now` counts too, so setting
// the clock back frees nothing.
pub fn have_room(limits: [Limit], contacts: [Moment], now: Moment) -> Bool {
  limits.all(limit => contacts.count(at => now - at < limit.per.length()) < limit.contacts)
}
