// Which campaigns have room for one more contact with a shopper, under their own limits and the
// policy's.
import ./campaign { Entry, Lineup, Policy }
import ./contact { Contact, count_listed }
import ./limits
import ./period { Period }

// This keeps just the answers, since a whole batch's contacts may not fit in memory.
pub type Room { by_rank: List<Bool> }

pub fn Room.new(lineup: Lineup, contacts: [Contact], now: Moment) -> Room {
  claim every rank, entry in lineup.entries {
    result.is_open(rank) == is_below_limits(contacts, lineup.policy, entry, now)
  }

  policy_has_room = limits.have_room(lineup.policy.limits, contacts.map(contact => contact.at), now)
  var by_rank = List.filled(lineup.entries.size, policy_has_room)
  if not policy_has_room { return Room { by_rank } }

  // Only a campaign that has contacted the shopper can be at its own limits. Asking each of the
  // others too would slow the write that saves a batch.
  var times = Map<Size, List<Moment>>()
  for done, contact in contacts {
    invariant every rank, entry in lineup.entries {
      every period: Period {
        count_listed(contacts[..done], period, entry.id, now)
          == if times.get(rank) is some(own) {
            own.count(at => now - at < period.length())
          } else {
            0
          }
      }
    }

    rank = lineup.rank_of(contact.campaign) else continue
    times.get_or_insert(rank, []).push(contact.at)
  }

  for rank, own in times {
    invariant by_rank.size == lineup.entries.size and every other, entry in lineup.entries {
      by_rank[other] == (_rest.has(other) or is_below_limits(contacts, lineup.policy, entry, now))
    }

    by_rank[rank] = limits.have_room(lineup.entries[rank].campaign.limits, own, now)
  }

  Room { by_rank }
}

pub fn Room.allows(self, rank: Size) -> Bool {
  claim result == @is_open(rank)

  @by_rank[rank]
}

// How a claim says `allows`, for a rank that may be out of range.
pub spec fn Room.is_open(self, rank: Int) -> Bool { @by_rank.get(rank) == true }

spec fn is_below_limits(contacts: [Contact], policy: Policy, entry: Entry, now: Moment) -> Bool {
  every limit in policy.limits {
    count_listed(contacts, limit.per, none, now) < limit.contacts
  }
    and every limit in entry.campaign.limits {
      count_listed(contacts, limit.per, entry.id, now) < limit.contacts
    }
}
