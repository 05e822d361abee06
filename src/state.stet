// The stored data, and what a decision reads from it. state/rules.stet has the rules that every
// change has to pass.
part state/opt_outs, state/rules

import server/saved_state { Tx }
import server/store
import ./access
import ./batch { Shopper }
import ./campaign { Campaign, Entry, Lineup, Policy }
import ./choice { Candidate }
import ./contact { ContactKey, Contacts, is_kept }
import ./holdout
import ./promises
import ./replies { Replies }
import ./results { Results }
import ./room { Room }

pub type State {
  pub policy: Policy = Policy { limits: [], holdout_percent: 0 },
  pub campaigns: store.Table<Text, Frozen<Campaign>> = store.Table(),  // by id
  pub opt_outs: OptOuts = store.Table(),
  pub contacts: Contacts = store.Table(),
  pub replies: Replies = Replies(),
  pub results: Results = Results(),
  pub has_been_compacted: Bool = false,
  pub has_noted_old_contacts: Bool = false,
}

pub State is store.Tables

pub const database = saved_state.Database<State>.new()

// The lineup has the policy, and just the campaigns that are active or on trial.
pub spec fn State.is_lineup_accurate(self, lineup: Lineup, on_trial: Str?) -> Bool {
  lineup.policy == @policy
    and every entry in lineup.entries {
      @campaigns.row(entry.id) is some(stored)
        and identical(stored, entry.campaign)
        and (stored.active or entry.id == on_trial)
    }
    and every (id, stored) in @campaigns.entries() {
      if stored.active or id == on_trial { lineup.entries.any(entry => entry.id == id) }
    }
}

pub fn State.lineup(self, on_trial: Str? = none) -> Lineup {
  claim @is_lineup_accurate(result, on_trial)

  // This moves the rows, since copying a thousand of them would slow a small batch by a tenth.
  var entries = List<Entry>()
  for done, (id, campaign) in take @campaigns.all().to_list() {
    invariant entries.size == done and every index, entry in entries {
      identical((entry.id, entry.campaign), @campaigns.entries()[index])
    }

    entries.push(Entry { id, campaign })
  }

  entries.retain(entry => entry.campaign.active or entry.id == on_trial)
  Lineup(@policy, entries)
}

// The room is just what the saved contacts leave this shopper.
pub spec fn State.is_room_accurate(
  self,
  room: Room,
  shopper: Text,
  lineup: Lineup,
  now: Moment,
) -> Bool {
  every rank, entry in lineup.entries {
    room.is_open(rank) == promises.has_room(self, shopper, entry.id, entry.campaign.value, now)
  }
}

// The candidate is this shopper, with their opt-out and their room as the data has them now.
pub spec fn State.is_candidate_accurate(
  self,
  candidate: Candidate,
  shopper: Shopper,
  lineup: Lineup,
  now: Moment,
) -> Bool {
  candidate.id == shopper.id
    and identical(candidate.events, shopper.events[..])
    and candidate.opted_out == (shopper.opted_out or @is_opted_out(shopper.id, now))
    and @is_room_accurate(candidate.room, shopper.id, lineup, now)
}

// Joins what was submitted about a shopper with what's remembered of them.
pub fn State.candidate(
  self,
  shopper: Shopper,
  lineup: Lineup,
  as_of: Moment,
  now: Moment,
) -> Candidate {
  proved require lineup.policy == @policy
  claim @is_candidate_accurate(result, shopper, lineup, now) and result.as_of == as_of

  Candidate {
    id: shopper.id,
    opted_out: shopper.opted_out or @is_opted_out(shopper.id, now),
    events: shopper.events,
    room: @room_for(shopper.id, lineup, now),
    as_of,
  }
}

pub fn State.room_for(self, shopper: Text, lineup: Lineup, now: Moment) -> Room {
  proved require lineup.policy == @policy
  claim @is_room_accurate(result, shopper, lineup, now)

  Room(lineup, contact.recent(@contacts, shopper, lineup.longest_limit, now), now)
}
