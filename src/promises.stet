// What a reply promises about each shopper, which is rules 1 to 6 and 10 of NOTES.md. It's stated
// in terms of the stored data and the submitted history, and `dispatch.commit` is proved to keep
// it. `dispatch.run_trial` is proved to count by the same terms.
import ./audience { Trail }
import ./batch { Shopper }
import ./campaign { Campaign, Policy }
import ./contact { count_saved }
import ./holdout
import ./report { Line }
import ./state { State }
import ./trial { Heading }

// The line is this shopper's, and any campaign in it may be sent to them.
pub spec fn is_allowed(line: Line, state: State, shopper: Shopper, now: Moment) -> Bool {
  line.shopper == shopper.id
    and if line.campaign is some(id) { may_contact(state, shopper, id, now) } else { true }
}

pub spec fn may_contact(state: State, shopper: Shopper, id: Text, now: Moment) -> Bool {
  not has_opted_out(state, shopper, now)
    and state.campaigns.row(id) is some(chosen)
    and chosen.active
    and not is_held_out(state, shopper.id, id, chosen.value)
    and has_room(state, shopper.id, id, chosen.value, now)
}

// The cases exclude each other, apart from `waiting` and `no_match`. So a shopper who should get a
// campaign does get it.
pub spec fn is_right(
  line: Line,
  state: State,
  shopper: Shopper,
  as_of: Moment,
  now: Moment,
) -> Bool {
  opaque

  if line.shopper != shopper.id or not is_consistent(line) { return false }
  if has_opted_out(state, shopper, now) { return line.outcome is :opted_out }
  match line.outcome {
    :selected => line.campaign is some(id)
      and state.campaigns.row(id) is some(chosen)
      and may_contact(state, shopper, id, now)
      and shows_match(line, shopper, chosen.value, as_of)
      and is_best(state, shopper, id, chosen.value, as_of, now)
    :held_out => line.held_out_of is some(id)
      and state.campaigns.row(id) is some(chosen)
      and matches(shopper, chosen.value, as_of)
      and has_room(state, shopper.id, id, chosen.value, now)
      and is_held_out(state, shopper.id, id, chosen.value)
      and is_best(state, shopper, id, chosen.value, as_of, now)
    :contact_limit => matches_any(state, shopper, as_of)
      and every (id, rival) in state.campaigns.entries() {
        not contends(state, shopper, id, rival.value, as_of, now)
      }
    :waiting | :no_match => not matches_any(state, shopper, as_of)
    :opted_out => false
  }
}

// Where a trial of this campaign counts the shopper, whether or not the campaign is active.
pub spec fn heading_for(
  state: State,
  shopper: Shopper,
  id: Text,
  tried: Campaign,
  as_of: Moment,
  now: Moment,
) -> Heading {
  opaque

  if has_opted_out(state, shopper, now) { return :opted_out }
  if not audience.has_match(tried.audience, shopper.events, as_of) { return :removed }
  if not has_room(state, shopper.id, id, tried, now) { return :contact_limit }
  if not is_best(state, shopper, id, tried, as_of, now) { return :outranked }
  if is_held_out(state, shopper.id, id, tried) { :held_out } else { :selected }
}

spec fn is_consistent(line: Line) -> Bool {
  (line.outcome is :selected or (line.campaign is none and line.events.is_empty()))
    and (line.outcome is :held_out or line.held_out_of is none)
}

spec fn has_opted_out(state: State, shopper: Shopper, now: Moment) -> Bool {
  if shopper.opted_out { return true }
  saved = state.opt_outs.row(shopper.id) else return false
  not (saved.until is some(end) and end <= now)
}

spec fn is_held_out(state: State, shopper: Text, id: Text, campaign: Campaign) -> Bool {
  holdout.is_member(holdout.retailer_group, state.policy.holdout_percent, shopper)
    or holdout.is_member(id, campaign.holdout_percent, shopper)
}

pub spec fn has_room(
  state: State,
  shopper: Text,
  id: Text,
  campaign: Campaign,
  now: Moment,
) -> Bool {
  every limit in state.policy.limits {
    count_saved(state.contacts, shopper, limit.per, none, now) < limit.contacts
  }
    and every limit in campaign.limits {
      count_saved(state.contacts, shopper, limit.per, id, now) < limit.contacts
    }
}

spec fn matches(shopper: Shopper, campaign: Campaign, as_of: Moment) -> Bool {
  campaign.active and audience.has_match(campaign.audience, shopper.events, as_of)
}

pub spec fn matches_any(state: State, shopper: Shopper, as_of: Moment) -> Bool {
  any (_, campaign) in state.campaigns.entries() { matches(shopper, campaign.value, as_of) }
}

// The history fits the audience, with every wait over by `as_of`, and the line shows how.
spec fn shows_match(line: Line, shopper: Shopper, campaign: Campaign, as_of: Moment) -> Bool {
  any trail: Trail {
    audience.is_match(campaign.audience, trail, shopper.events, as_of)
      and audience.shows_match(line.events, campaign.audience, trail, shopper.events, as_of)
  }
}

// If it had no rivals, the campaign would select the shopper or hold them out.
pub spec fn contends(
  state: State,
  shopper: Shopper,
  id: Text,
  campaign: Campaign,
  as_of: Moment,
  now: Moment,
) -> Bool {
  matches(shopper, campaign, as_of) and has_room(state, shopper.id, id, campaign, now)
}

pub spec fn is_best(
  state: State,
  shopper: Shopper,
  id: Text,
  chosen: Campaign,
  as_of: Moment,
  now: Moment,
) -> Bool {
  every (rival_id, rival) in state.campaigns.entries() {
    if contends(state, shopper, rival_id, rival.value, as_of, now) {
      chosen.priority > rival.priority or (chosen.priority == rival.priority and id <= rival_id)
    }
  }
}

// `open` is the same data, but with nobody in any holdout group.
pub spec fn is_without_holdouts(open: State, state: State) -> Bool {
  identical(open.opt_outs, state.opt_outs)
    and identical(open.contacts, state.contacts)
    and identical(open.policy, Policy { ..state.policy, holdout_percent: 0 })
    and every id: Text {
      match state.campaigns.row(id) {
        some(stored) => open.campaigns.row(id) is some(opened)
          and identical(opened.value, Campaign { ..stored.value, holdout_percent: 0 })
        none => open.campaigns.row(id) is none
      }
    }
}

// Rule 10. The holdout groups take away the campaign that a shopper would have got, and name it.
// They change nothing else about who gets which.
pub proof fn held_out_would_have_got_it(
  line: Line,
  state: State,
  otherwise: Line,
  open: State,
  shopper: Shopper,
  as_of: Moment,
  now: Moment,
) {
  require is_without_holdouts(open, state)
  require is_right(line, state, shopper, as_of, now), is_right(otherwise, open, shopper, as_of, now)

  claim line.held_out_of == if line.campaign is none { otherwise.campaign } else { none }
  claim (line.outcome is :held_out) == (line.held_out_of is not none)
  claim line.campaign is none or line.campaign == otherwise.campaign
}

// The same goes for a trial.
pub proof fn held_out_would_have_been_selected(
  state: State,
  open: State,
  shopper: Shopper,
  id: Text,
  tried: Campaign,
  as_of: Moment,
  now: Moment,
) {
  require is_without_holdouts(open, state)

  spec heading = heading_for(state, shopper, id, tried, as_of, now)
  claim heading_for(open, shopper, id, Campaign { ..tried, holdout_percent: 0 }, as_of, now)
    == if heading is :held_out { :selected } else { heading }
}

// Rule 13. What's promised of a batch or a trial is the same, whatever the goals and enrollments.
pub proof fn goals_change_no_decision(
  line: Line,
  state: State,
  other: State,
  shopper: Shopper,
  id: Text,
  tried: Campaign,
  as_of: Moment,
  now: Moment,
) {
  require identical(other, State { ..state, results: other.results })

  claim is_right(line, other, shopper, as_of, now) == is_right(line, state, shopper, as_of, now)
  claim heading_for(other, shopper, id, tried, as_of, now)
    == heading_for(state, shopper, id, tried, as_of, now)
}
