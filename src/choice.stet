// Settles which campaign, if any, one shopper gets.
part proofs/choice

import ./audience { Trail }
import ./campaign { Entry, Lineup, Policy }
import ./event { Event }
import ./holdout
import ./room { Room }

// All that's known of a shopper. Waiting periods go by `as_of`, the time up to which the events are
// complete.
pub data Candidate { id: Str, opted_out: Bool, events: [Event], room: Room, as_of: Moment }

// How a shopper fares with one campaign, before it competes with the others.
pub type Verdict =
  | opted_out
  | unmet(Size)
  | waiting(Size)
  | held_out
  | contact_limit
  | eligible(Trail)

pub type Decision =
  | selected(rank: Size, trail: Trail)
  | held_out(rank: Size)
  | opted_out
  | contact_limit
  | waiting
  | no_match

// A decision, and the ranks of the campaigns that it passed over only because of a limit.
pub type Draft { pub readonly decision: Decision, at_limit: List<Size> = [] }

pub fn is_held_out(shopper: Str, policy: Policy, entry: Entry) -> Bool {
  holdout.is_member(holdout.retailer_group, policy.holdout_percent, shopper)
    or holdout.is_member(entry.id, entry.campaign.holdout_percent, shopper)
}

pub spec fn Candidate.may_be_sent(self, lineup: Lineup, rank: Int) -> Bool {
  lineup.entries.get(rank) is some(entry)
    and not @opted_out
    and not is_held_out(@id, lineup.policy, entry)
    and @room.is_open(rank)
}

pub spec fn Candidate.is_in_audience(self, entry: Entry) -> Bool {
  audience.has_match(entry.campaign.audience, @events, @as_of)
}

// Each campaign that's ranked before `end` doesn't match the shopper, or has no room for them.
pub spec fn Candidate.passes_over(self, lineup: Lineup, end: Int) -> Bool {
  every rank, entry in lineup.entries {
    if rank < end and @is_in_audience(entry) { not @room.is_open(rank) }
  }
}

// What each decision means. It leaves open whether someone who matches nothing is still waiting.
pub spec fn is_right(decision: Decision, lineup: Lineup, candidate: Candidate) -> Bool {
  opaque

  if candidate.opted_out { return decision is :opted_out }
  match decision {
    :selected(rank, trail) => lineup.entries.get(rank) is some(entry)
      and candidate.may_be_sent(lineup, rank)
      and audience.is_match(entry.campaign.audience, trail, candidate.events, candidate.as_of)
      and candidate.passes_over(lineup, rank)
    :held_out(rank) => lineup.entries.get(rank) is some(entry)
      and is_held_out(candidate.id, lineup.policy, entry)
      and candidate.is_in_audience(entry)
      and candidate.room.is_open(rank)
      and candidate.passes_over(lineup, rank)
    :contact_limit => candidate.passes_over(lineup, lineup.entries.size)
      and any entry in lineup.entries { candidate.is_in_audience(entry) }
    :waiting | :no_match => every entry in lineup.entries { not candidate.is_in_audience(entry) }
    :opted_out => false
  }
}

// The audience and the limits come before the holdout, so that those who are reported as held out
// can be compared with those who are contacted.
pub fn judge(lineup: Lineup, rank: Size, candidate: Candidate) -> Verdict {
  require rank < lineup.entries.size

  spec judged = lineup.entries[rank]
  claim (result is :opted_out) == candidate.opted_out
  claim match result {
    :opted_out => true
    :unmet(_) | :waiting(_) => not candidate.is_in_audience(judged)
    :held_out => candidate.is_in_audience(judged)
      and candidate.room.is_open(rank)
      and is_held_out(candidate.id, lineup.policy, judged)
    :contact_limit => candidate.is_in_audience(judged) and not candidate.room.is_open(rank)
    :eligible(trail) => candidate.may_be_sent(lineup, rank)
      and audience.is_match(judged.campaign.audience, trail, candidate.events, candidate.as_of)
  }

  if candidate.opted_out { return :opted_out }
  entry = lineup.entries[rank]
  match audience.find(entry.campaign.audience, candidate.events, candidate.as_of) {
    :unmet(condition) => :unmet(condition)
    :waiting(condition) => :waiting(condition)
    :matched(_) if not candidate.room.allows(rank) => :contact_limit
    :matched(_) if is_held_out(candidate.id, lineup.policy, entry) => :held_out
    :matched(trail) => :eligible(trail)
  }
}

pub fn decide(lineup: Lineup, candidate: Candidate) -> Draft {
  claim is_right(result.decision, lineup, candidate)
  claim result.is_for(lineup, candidate.id, candidate.events, candidate.as_of)

  if candidate.opted_out { return Draft { decision: :opted_out } }
  var at_limit = List<Size>(), is_waiting = false
  for rank in 0..lineup.entries.size {
    invariant candidate.passes_over(lineup, rank)
      and lists_matches(at_limit, rank, lineup, candidate.events, candidate.as_of)

    match judge(lineup, rank, candidate) {
      :eligible(trail) => return Draft { decision: :selected(rank, trail), at_limit }
      // A lower campaign in its place would spoil the comparison.
      :held_out => return Draft { decision: :held_out(rank), at_limit }
      :contact_limit => at_limit.push(rank)
      :waiting(_) => is_waiting = true
      :opted_out | :unmet(_) => {}
    }
  }

  if not at_limit.is_empty() { return Draft { decision: :contact_limit, at_limit } }
  Draft { decision: if is_waiting { :waiting } else { :no_match } }
}

// Brings an earlier decision from this lineup up to date, or returns none if that takes a search:
// the shopper's opt-out is over, or a limit that mattered has been reached or has lapsed.
pub fn confirm(earlier: Draft, lineup: Lineup, candidate: Candidate) -> Decision? {
  claim if result is some(:selected(rank, _)) { candidate.may_be_sent(lineup, rank) }

  claim if earlier.is_for(lineup, candidate.id, candidate.events, candidate.as_of) {
    if result is some(decision) { is_right(decision, lineup, candidate) }
  }

  if candidate.opted_out { return :opted_out }
  is_stale = match earlier.decision {
    :selected(rank, _) => is_held_out(candidate.id, lineup.policy, lineup.entries[rank])
      or not candidate.room.allows(rank)
    :held_out(rank) => not candidate.room.allows(rank)
    :opted_out => true
    :contact_limit | :waiting | :no_match => false
  }

  if is_stale or earlier.at_limit.any(rank => candidate.room.allows(rank)) { return none }
  earlier.decision
}
