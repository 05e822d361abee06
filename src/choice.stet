// Settles which campaign, if any, one shopper gets.
import ./audience { Trail }
import ./campaign { Entry, Lineup, Policy }
import ./event { Event }
import ./holdout
import ./limits
import ./period { Period }

pub data Contact { campaign: Text, at: Moment }

// All that's known of a shopper. Waiting periods go by `as_of`, the time up to which the events are
// complete, and contact limits go by `now`.
pub data Candidate {
  id: Str,
  opted_out: Bool,
  events: [Event],
  contacts: List<Contact>,
  as_of: Moment,
  now: Moment,
}

// How a shopper fares with one campaign, before it competes with the others.
pub type Verdict =
  | opted_out
  | unmet(Size)
  | waiting(Size)
  | held_out
  | contact_limit
  | eligible(Trail)

pub type Decision =
  | selected(rank: Size, trail: Trail)
  | held_out(rank: Size)
  | opted_out
  | contact_limit
  | waiting
  | no_match

// A decision, and the ranks of the campaigns that it passed over only because of a limit.
pub type Draft { pub readonly decision: Decision, at_limit: List<Size> = [] }

fn Candidate.is_held_out(self, policy: Policy, entry: Entry) -> Bool {
  holdout.is_member(holdout.retailer_group, policy.holdout_percent, @id)
    or holdout.is_member(entry.id, entry.campaign.holdout_percent, @id)
}

// The contacts in the period up to now, by this campaign, or by any if it's none.
pub spec fn Candidate.count_within(self, period: Period, only: Text?) -> Int {
  @contacts.count(
    contact => @now - contact.at < period.length() and (only is none or only == contact.campaign)
  )
}

pub spec fn Candidate.is_below_limits(self, policy: Policy, entry: Entry) -> Bool {
  every limit in policy.limits { @count_within(limit.per, none) < limit.contacts }
    and every limit in entry.campaign.limits { @count_within(limit.per, entry.id) < limit.contacts }
}

fn Candidate.has_room(self, policy: Policy, entry: Entry) -> Bool {
  claim result == @is_below_limits(policy, entry)

  by_any = @contacts.map(contact => contact.at)
  by_this = @contacts.filter(contact => contact.campaign == entry.id).map(contact => contact.at)
  limits.have_room(policy.limits, by_any, @now)
    and limits.have_room(entry.campaign.limits, by_this, @now)
}

// This groups the contacts once, since calling `has_room` for each rank would take quadratic time.
fn Candidate.has_room_for_any(self, lineup: Lineup, ranks: [Size]) -> Bool {
  if ranks.is_empty() { return false }
  by_any = @contacts.map(contact => contact.at)
  if not limits.have_room(lineup.policy.limits, by_any, @now) { return false }
  by_campaign = @contacts.group_by(contact => contact.campaign)
  ranks.any(rank => {
    entry = lineup.entries[rank]
    own = by_campaign.get(entry.id) else return true
    limits.have_room(entry.campaign.limits, own.map(contact => contact.at), @now)
  })
}

spec fn Candidate.may_be_sent(self, policy: Policy, entry: Entry) -> Bool {
  not @opted_out and not @is_held_out(policy, entry) and @is_below_limits(policy, entry)
}

// The audience comes before the holdout, so that those who are reported as held out can be compared
// with those who are contacted.
pub fn judge(policy: Policy, entry: Entry, candidate: Candidate) -> Verdict {
  claim (result is :eligible(_))
    == (candidate.may_be_sent(policy, entry)
      and audience.find(entry.campaign.audience, candidate.events, candidate.as_of) is :matched(_))

  if candidate.opted_out { return :opted_out }
  match audience.find(entry.campaign.audience, candidate.events, candidate.as_of) {
    :unmet(condition) => :unmet(condition)
    :waiting(condition) => :waiting(condition)
    :matched(_) if candidate.is_held_out(policy, entry) => :held_out
    :matched(_) if not candidate.has_room(policy, entry) => :contact_limit
    :matched(trail) => :eligible(trail)
  }
}

pub fn decide(lineup: Lineup, candidate: Candidate) -> Draft {
  claim if result.decision is :selected(rank, _) { rank < lineup.entries.size }
  claim if result.decision is :selected(rank, trail) {
    entry = lineup.entries[rank]
    candidate.may_be_sent(lineup.policy, entry)
      and audience.is_match(entry.campaign.audience, trail, candidate.events, candidate.as_of)
  }

  // A campaign that the shopper could get only loses to one whose priority is at least as high.
  claim every rival in lineup.entries {
    if judge(lineup.policy, rival, candidate) is :eligible(_) {
      result.decision is :selected(rank, _) | :held_out(rank)
        and lineup.entries[rank].campaign.priority >= rival.campaign.priority
    }
  }

  claim if result.decision is :held_out(rank) {
    candidate.is_held_out(lineup.policy, lineup.entries[rank])
  }

  if candidate.opted_out { return Draft { decision: :opted_out } }
  var at_limit = List<Size>(), is_waiting = false
  for rank, entry in lineup.entries {
    match judge(lineup.policy, entry, candidate) {
      :eligible(trail) => return Draft { decision: :selected(rank, trail), at_limit }
      // A lower campaign in its place would spoil the comparison.
      :held_out => return Draft { decision: :held_out(rank), at_limit }
      :contact_limit => at_limit.push(rank)
      :waiting(_) => is_waiting = true
      :opted_out | :unmet(_) => {}
    }
  }

  if not at_limit.is_empty() { return Draft { decision: :contact_limit, at_limit } }
  Draft { decision: if is_waiting { :waiting } else { :no_match } }
}

// Keeps an earlier decision from this lineup, unless the shopper's opt-out has since changed, or a
// limit that mattered has been reached or has lapsed.
pub fn confirm(earlier: Draft, lineup: Lineup, candidate: Candidate) -> Decision {
  claim if result is :selected(rank, _) {
    rank < lineup.entries.size and candidate.may_be_sent(lineup.policy, lineup.entries[rank])
  }

  if candidate.opted_out { return :opted_out }
  is_barred = earlier.decision is :selected(rank, _)
    and (candidate.is_held_out(lineup.policy, lineup.entries[rank])
      or not candidate.has_room(lineup.policy, lineup.entries[rank]))
  is_stale = is_barred
    or earlier.decision is :opted_out
    or candidate.has_room_for_any(lineup, earlier.at_limit)
  if is_stale { decide(lineup, candidate).decision } else { earlier.decision }
}
