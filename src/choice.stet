// Settles which campaign, if any, one shopper gets.
part proofs/choice

import ./audience { Trail }
import ./campaign { Entry, Lineup, Policy }
import ./event { Event }
import ./holdout
import ./limits
import ./period { Period }

pub data Contact { campaign: Text, at: Moment }

// A shopper's contacts, and the time by which the limits count them.
pub data Ledger { contacts: List<Contact>, now: Moment }

// Which campaigns' limits have room for a shopper. Asking their ledger is quickest for a campaign
// or two, but a whole batch's ledgers may not fit in memory, so a survey keeps just the answers.
pub type Room = ledger(Ledger) | by_rank(List<Bool>)

// All that's known of a shopper. Waiting periods go by `as_of`, the time up to which the events are
// complete.
pub data Candidate { id: Str, opted_out: Bool, events: [Event], room: Room, as_of: Moment }

// How a shopper fares with one campaign, before it competes with the others.
pub type Verdict =
  | opted_out
  | unmet(Size)
  | waiting(Size)
  | held_out
  | contact_limit
  | eligible(Trail)

pub type Decision =
  | selected(rank: Size, trail: Trail)
  | held_out(rank: Size)
  | opted_out
  | contact_limit
  | waiting
  | no_match

// A decision, and the ranks of the campaigns that it passed over only because of a limit.
pub type Draft { pub readonly decision: Decision, at_limit: List<Size> = [] }

pub fn is_held_out(shopper: Str, policy: Policy, entry: Entry) -> Bool {
  holdout.is_member(holdout.retailer_group, policy.holdout_percent, shopper)
    or holdout.is_member(entry.id, entry.campaign.holdout_percent, shopper)
}

// The contacts in the period up to now, by this campaign, or by any if it's none.
pub spec fn Ledger.count_within(self, period: Period, only: Text?) -> Int {
  @contacts.count(
    contact => @now - contact.at < period.length() and (only is none or only == contact.campaign)
  )
}

pub spec fn Ledger.is_below_limits(self, policy: Policy, entry: Entry) -> Bool {
  every limit in policy.limits { @count_within(limit.per, none) < limit.contacts }
    and every limit in entry.campaign.limits { @count_within(limit.per, entry.id) < limit.contacts }
}

fn Ledger.has_room(self, policy: Policy, entry: Entry) -> Bool {
  claim result == @is_below_limits(policy, entry)

  by_any = @contacts.map(contact => contact.at)
  by_this = @contacts.filter(contact => contact.campaign == entry.id).map(contact => contact.at)
  limits.have_room(policy.limits, by_any, @now)
    and limits.have_room(entry.campaign.limits, by_this, @now)
}

// This groups the contacts once, since calling `has_room` for each rank would take quadratic time.
fn Ledger.has_room_at(self, lineup: Lineup, ranks: [Size]) -> List<Bool> {
  claim result.size == ranks.size and every index, rank in ranks {
    if lineup.entries.get(rank) is some(entry) {
      result[index] == @is_below_limits(lineup.policy, entry)
    }
  }

  if @contacts.is_empty() or ranks.is_empty() { return List.filled(ranks.size, true) }
  by_any = @contacts.map(contact => contact.at)
  if not limits.have_room(lineup.policy.limits, by_any, @now) {
    return List.filled(ranks.size, false)
  }

  by_campaign = @contacts.group_by(contact => contact.campaign)
  ranks.map(rank => {
    entry = lineup.entries[rank]
    own = by_campaign.get(entry.id) else return true
    limits.have_room(entry.campaign.limits, own.map(contact => contact.at), @now)
  })
}

pub spec fn Room.is_open(self, lineup: Lineup, rank: Int) -> Bool {
  lineup.entries.get(rank) is some(entry) and match self {
    :ledger(ledger) => ledger.is_below_limits(lineup.policy, entry)
    :by_rank(has_room) => has_room.get(rank) == true
  }
}

fn Room.allows(self, lineup: Lineup, rank: Size) -> Bool {
  require rank < lineup.entries.size
  claim result == @is_open(lineup, rank)

  match self {
    :ledger(ledger) => ledger.has_room(lineup.policy, lineup.entries[rank])
    :by_rank(has_room) => has_room[rank]
  }
}

pub fn Room.allows_each(self, lineup: Lineup, ranks: [Size]) -> List<Bool> {
  claim result.size == ranks.size and every index, rank in ranks {
    if rank < lineup.entries.size { result[index] == @is_open(lineup, rank) }
  }

  match self {
    :ledger(ledger) => ledger.has_room_at(lineup, ranks)
    :by_rank(has_room) => ranks.map(rank => has_room[rank])
  }
}

pub spec fn Candidate.may_be_sent(self, lineup: Lineup, rank: Int) -> Bool {
  lineup.entries.get(rank) is some(entry)
    and not @opted_out
    and not is_held_out(@id, lineup.policy, entry)
    and @room.is_open(lineup, rank)
}

pub spec fn Candidate.is_in_audience(self, entry: Entry) -> Bool {
  audience.has_match(entry.campaign.audience, @events, @as_of)
}

// Each campaign that's ranked before `end` doesn't match the shopper, or has no room for them.
pub spec fn Candidate.passes_over(self, lineup: Lineup, end: Int) -> Bool {
  every rank, entry in lineup.entries {
    if rank < end and @is_in_audience(entry) { not @room.is_open(lineup, rank) }
  }
}

// What each decision means. It leaves open whether someone who matches nothing is still waiting.
pub spec fn is_right(decision: Decision, lineup: Lineup, candidate: Candidate) -> Bool {
  opaque

  if candidate.opted_out { return decision is :opted_out }
  match decision {
    :selected(rank, trail) => lineup.entries.get(rank) is some(entry)
      and candidate.may_be_sent(lineup, rank)
      and audience.is_match(entry.campaign.audience, trail, candidate.events, candidate.as_of)
      and candidate.passes_over(lineup, rank)
    :held_out(rank) => lineup.entries.get(rank) is some(entry)
      and is_held_out(candidate.id, lineup.policy, entry)
      and candidate.is_in_audience(entry)
      and candidate.room.is_open(lineup, rank)
      and candidate.passes_over(lineup, rank)
    :contact_limit => candidate.passes_over(lineup, lineup.entries.size)
      and any entry in lineup.entries { candidate.is_in_audience(entry) }
    :waiting | :no_match => every entry in lineup.entries { not candidate.is_in_audience(entry) }
    :opted_out => false
  }
}

// The audience and the limits come before the holdout, so that those who are reported as held out
// can be compared with those who are contacted.
pub fn judge(lineup: Lineup, rank: Size, candidate: Candidate) -> Verdict {
  require rank < lineup.entries.size

  spec judged = lineup.entries[rank]
  claim (result is :opted_out) == candidate.opted_out
  claim match result {
    :opted_out => true
    :unmet(_) | :waiting(_) => not candidate.is_in_audience(judged)
    :held_out => candidate.is_in_audience(judged)
      and candidate.room.is_open(lineup, rank)
      and is_held_out(candidate.id, lineup.policy, judged)
    :contact_limit => candidate.is_in_audience(judged) and not candidate.room.is_open(lineup, rank)
    :eligible(trail) => candidate.may_be_sent(lineup, rank)
      and audience.is_match(judged.campaign.audience, trail, candidate.events, candidate.as_of)
  }

  if candidate.opted_out { return :opted_out }
  entry = lineup.entries[rank]
  match audience.find(entry.campaign.audience, candidate.events, candidate.as_of) {
    :unmet(condition) => :unmet(condition)
    :waiting(condition) => :waiting(condition)
    :matched(_) if not candidate.room.allows(lineup, rank) => :contact_limit
    :matched(_) if is_held_out(candidate.id, lineup.policy, entry) => :held_out
    :matched(trail) => :eligible(trail)
  }
}

pub fn decide(lineup: Lineup, candidate: Candidate) -> Draft {
  claim is_right(result.decision, lineup, candidate)
  claim result.is_for(lineup, candidate.id, candidate.events, candidate.as_of)

  if candidate.opted_out { return Draft { decision: :opted_out } }
  var at_limit = List<Size>(), is_waiting = false
  for rank in 0..lineup.entries.size {
    invariant candidate.passes_over(lineup, rank)
      and lists_matches(at_limit, rank, lineup, candidate.events, candidate.as_of)

    match judge(lineup, rank, candidate) {
      :eligible(trail) => return Draft { decision: :selected(rank, trail), at_limit }
      // A lower campaign in its place would spoil the comparison.
      :held_out => return Draft { decision: :held_out(rank), at_limit }
      :contact_limit => at_limit.push(rank)
      :waiting(_) => is_waiting = true
      :opted_out | :unmet(_) => {}
    }
  }

  if not at_limit.is_empty() { return Draft { decision: :contact_limit, at_limit } }
  Draft { decision: if is_waiting { :waiting } else { :no_match } }
}

// Brings an earlier decision from this lineup up to date, or returns none if that takes a search:
// the shopper's opt-out is over, or a limit that mattered has been reached or has lapsed.
pub fn confirm(earlier: Draft, lineup: Lineup, candidate: Candidate) -> Decision? {
  claim if result is some(:selected(rank, _)) { candidate.may_be_sent(lineup, rank) }

  claim if earlier.is_for(lineup, candidate.id, candidate.events, candidate.as_of) {
    if result is some(decision) { is_right(decision, lineup, candidate) }
  }

  if candidate.opted_out { return :opted_out }
  is_stale = match earlier.decision {
    :selected(rank, _) => is_held_out(candidate.id, lineup.policy, lineup.entries[rank])
      or not candidate.room.allows(lineup, rank)
    :held_out(rank) => not candidate.room.allows(lineup, rank)
    :opted_out => true
    :contact_limit | :waiting | :no_match => false
  }

  if is_stale or candidate.room.allows_each(lineup, earlier.at_limit).has(true) { return none }
  earlier.decision
}
