// The stored data, and the rules that every change to it has to pass.
part state/opt_outs

import server/saved_state { Tx }
import server/store
import ./access
import ./batch { Shopper }
import ./campaign { Campaign, Entry, Lineup, Policy }
import ./choice { Candidate }
import ./contact { ContactKey, Contacts, is_kept }
import ./holdout
import ./promises
import ./replies { Replies }
import ./results { Results }
import ./room { Room }

pub type State {
  pub policy: Policy = Policy { limits: [], holdout_percent: 0 },
  pub campaigns: store.Table<Text, Frozen<Campaign>> = store.Table(),  // by id
  pub opt_outs: OptOuts = store.Table(),
  pub contacts: Contacts = store.Table(),
  pub replies: Replies = Replies(),
  pub results: Results = Results(),
  pub has_been_compacted: Bool = false,
  pub has_noted_old_contacts: Bool = false,
}

pub State is store.Tables

pub const database = saved_state.Database<State>.new()

pub spec fn State.has_noted_all_contacts(self) -> Bool {
  every key: ContactKey {
    if @contacts.row(key) is some(saved) { @results.has_contacted(saved.campaign) }
  }
}

// The lineup has the policy, and just the campaigns that are active or on trial.
pub spec fn State.is_lineup_accurate(self, lineup: Lineup, on_trial: Str?) -> Bool {
  lineup.policy == @policy
    and every entry in lineup.entries {
      @campaigns.row(entry.id) is some(stored)
        and identical(stored, entry.campaign)
        and (stored.active or entry.id == on_trial)
    }
    and every (id, stored) in @campaigns.entries() {
      if stored.active or id == on_trial { lineup.entries.any(entry => entry.id == id) }
    }
}

pub fn State.lineup(self, on_trial: Str? = none) -> Lineup {
  claim @is_lineup_accurate(result, on_trial)

  entries = @campaigns.all().to_list().filter_map(((id, campaign)) => {
    if campaign.active or id == on_trial { Entry { id, campaign } } else { none }
  })

  Lineup(@policy, entries)
}

// The room is just what the saved contacts leave this shopper.
pub spec fn State.is_room_accurate(
  self,
  room: Room,
  shopper: Text,
  lineup: Lineup,
  now: Moment,
) -> Bool {
  every rank, entry in lineup.entries {
    room.is_open(rank) == promises.has_room(self, shopper, entry.id, entry.campaign.value, now)
  }
}

// The candidate is this shopper, with their opt-out and their room as the data has them now.
pub spec fn State.is_candidate_accurate(
  self,
  candidate: Candidate,
  shopper: Shopper,
  lineup: Lineup,
  now: Moment,
) -> Bool {
  candidate.id == shopper.id
    and identical(candidate.events, shopper.events[..])
    and candidate.opted_out == (shopper.opted_out or @is_opted_out(shopper.id, now))
    and @is_room_accurate(candidate.room, shopper.id, lineup, now)
}

// Joins what was submitted about a shopper with what's remembered of them.
pub fn State.candidate(
  self,
  shopper: Shopper,
  lineup: Lineup,
  as_of: Moment,
  now: Moment,
) -> Candidate {
  proved require lineup.policy == @policy
  claim @is_candidate_accurate(result, shopper, lineup, now) and result.as_of == as_of

  Candidate {
    id: shopper.id,
    opted_out: shopper.opted_out or @is_opted_out(shopper.id, now),
    events: shopper.events,
    room: @room_for(shopper.id, lineup, now),
    as_of,
  }
}

pub fn State.room_for(self, shopper: Text, lineup: Lineup, now: Moment) -> Room {
  proved require lineup.policy == @policy
  claim @is_room_accurate(result, shopper, lineup, now)

  Room(lineup, contact.recent(@contacts, shopper, lineup.longest_limit, now), now)
}

// Each new contact is dated now, and breaks none of the policy's limits or its campaign's.
pub spec fn keeps_limits(before: Contacts, after: State, now: Moment) -> Bool {
  every key: ContactKey {
    if before.row(key) is none and after.contacts.row(key) is some(saved) {
      (shopper, at, _) = key
      at == now
        and after.campaigns.row(saved.campaign) is some(campaign)
        and every limit in after.policy.limits {
          is_kept(limit, after.contacts, shopper, none, now)
        }
        and every limit in campaign.limits {
          is_kept(limit, after.contacts, shopper, saved.campaign, now)
        }
    }
  }
}

// Each campaign that has a contact has the goal that it had before, or still has none.
spec fn keeps_goals(before: Results, after: State) -> Bool {
  every key: ContactKey {
    if after.contacts.row(key) is some(saved) {
      after.results.has_same_goal(before, saved.campaign)
    }
  }
}

pub State is saved_state.Stored {
  fn rules(before: State, after: State, edit tx: Tx) {
    // A new table won't compile until it's listed here. Give it a rule, or write `name: _`.
    State {
      policy,
      campaigns,
      opt_outs,
      contacts,
      replies,
      results,
      has_been_compacted: _,
      has_noted_old_contacts: _,
    } = after

    // The limits are counted from these rows.
    only_adds_contacts = contacts.all_old_rows(before.contacts, _ => false)
    kept_contacts = tx.keeps_rule("a contact is never changed or forgotten", only_adds_contacts)
    proved require kept_contacts

    has_consent = contacts.all_changes(before.contacts, ((shopper, _, _), _, _) => {
      not before.is_opted_out(shopper, tx.now) and not after.is_opted_out(shopper, tx.now)
    })

    kept_consent = tx.keeps_rule("nobody who opted out is contacted", has_consent)
    proved require kept_consent

    lifts_none = opt_outs.all_changes(before.opt_outs, (_, old_row, new_row) => {
      earlier = old_row else return true
      later = new_row else return false
      not earlier.outlasts(later.until)
        and (later.since == earlier.since or not earlier.holds_at(tx.now))
    })

    tx.guard_rule(
      "only the campaign system lifts, shortens or redates an opt-out",
      tx.role == access.sender_role or lifts_none,
    )

    // Not even the campaign system may do more to such an opt-out than remove it.
    stays_for_good = opt_outs.all_changes(before.opt_outs, (_, old_row, new_row) => {
      earlier = old_row else return true
      later = new_row else return true
      earlier.until is not none or later == earlier
    })

    kept_for_good = tx.keeps_rule("an opt-out for good stays until it's lifted", stays_for_good)
    proved require kept_for_good

    spares_holdouts = contacts.all_changes(before.contacts, ((shopper, _, _), _, added) => {
      saved = added else return true
      percent =
        campaigns.read(saved.campaign, campaign => campaign.holdout_percent) else return false
      not holdout.is_member(holdout.retailer_group, policy.holdout_percent, shopper)
        and not holdout.is_member(saved.campaign, percent, shopper)
    })

    kept_holdouts = tx.keeps_rule("nobody in a holdout group is contacted", spares_holdouts)
    proved require kept_holdouts

    // This is proved but never run, since it would read each shopper's contacts again while other
    // writes wait.
    if not tx.skips_proof {
      proved require keeps_limits(before.contacts, after, tx.now)
    }

    kept_replies = tx.keeps_rule(
      "a reply stays as it is for a day",
      replies.preserves(before.replies, tx.now) and replies.saves_for_a_day(before.replies, tx.now),
    )
    proved require kept_replies

    // These are never run either, since they're about rows that the change didn't touch.
    if not tx.skips_proof {
      proved require if before.results.is_valid() { results.is_valid() }
      proved require if before.results.is_valid() { results.preserves(before.results, tx.now) }
      proved require if before.has_noted_all_contacts() {
        after.has_noted_all_contacts() and keeps_goals(before.results, after)
      }
    }

    tx.guard_rule(
      "there are at most 1,000 campaigns",
      campaigns.size() <= 1000,
      message: "There are too many campaigns. Remove one first.",
    )
  }
}
