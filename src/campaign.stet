// What marketers store: campaigns, and the policy that applies to all of them.
import json { Json }
import ./audience { Audience }
import ./holdout { Percent }
import ./limits { Limits }

// Here and in Policy, no field has a default, so leaving one out of an update can't drop a limit or
// release a holdout group.
pub data Campaign is Json {
  active: Bool,
  priority: Int,
  audience: Audience,
  limits: Limits,  // These count only this campaign's contacts.
  holdout_percent: Percent,
}

pub data Policy is Json { limits: Limits, holdout_percent: Percent }

// This shares the stored campaign, since a copy of them all may not fit in a request's memory.
pub data Entry { id: Text, campaign: Frozen<Campaign> }

// The campaigns that compete, best first. A campaign's position here is its rank.
pub type Lineup {
  pub readonly policy: Policy,
  pub readonly entries: List<Entry>,
  pub readonly longest_limit: Duration,
  ranks: Map<Text, Size>,  // by id
}
  claim every rank, entry in @entries { @ranks.get(entry.id) == rank }
  claim every id, rank in @ranks { @entries.get(rank)?.id == id }

  // No limit counts a contact that's older than `longest_limit`.
  claim every limit in @policy.limits { limit.per.length() <= @longest_limit }
  claim every entry in @entries {
    every limit in entry.campaign.limits { limit.per.length() <= @longest_limit }
  }

  claim every worse in 0..@entries.size {
    every better in 0..worse {
      @entries[better].campaign.priority >= @entries[worse].campaign.priority
    }
  }

  // A tie in priority goes to the id that sorts first.
  claim every worse in 0..@entries.size {
    every better in 0..worse {
      if @entries[better].campaign.priority == @entries[worse].campaign.priority {
        @entries[better].id <= @entries[worse].id
      }
    }
  }

pub fn Lineup.new(take policy: Policy, take entries: List<Entry>) -> Lineup {
  proved require entries.all_distinct(entry => entry.id)
  claim is_permutation(result.entries, old entries)

  entries.sort_by(entry => entry.id[..])
  entries.sort_by(entry => -i128(entry.campaign.priority))
  var longest_limit = policy.limits.map(limit => limit.per.length()).max() else 0s
  var ranks = Map<Text, Size>()
  ranks.reserve(entries.size)
  for rank, entry in entries {
    ranks[entry.id] = rank
    for limit in entry.campaign.limits { longest_limit = max(longest_limit, limit.per.length()) }
  }

  Lineup { policy, entries, longest_limit, ranks }
}

pub fn Lineup.rank_of(self, id: Text) -> Size? {
  claim if result is some(rank) { @entries.get(rank)?.id == id }
  claim every rank, entry in @entries { (entry.id == id) == (result == rank) }

  @ranks.get(id)
}
