// Lemmas that carry what's proved about one decision up to the stored data and the reply.
part of dispatch

spec fn makes_right_line(
  decision: Decision,
  state: State,
  shopper: Shopper,
  lineup: Lineup,
  as_of: Moment,
  now: Moment,
) -> Bool {
  every line: Line {
    if line.describes(lineup, shopper, decision) {
      promises.is_right(line, state, shopper, as_of, now)
    }
  }
}

proof fn decision_makes_right_line(
  decision: Decision,
  state: State,
  shopper: Shopper,
  lineup: Lineup,
  candidate: Candidate,
  now: Moment,
) {
  require state.is_lineup_accurate(lineup, none),
    state.is_candidate_accurate(candidate, shopper, lineup, now)

  claim if choice.is_right(decision, lineup, candidate) {
    makes_right_line(decision, state, shopper, lineup, candidate.as_of, now)
  }

  prove every line: Line {
    if choice.is_right(decision, lineup, candidate) and line.describes(lineup, shopper, decision) {
      promises.is_right(line, state, shopper, candidate.as_of, now)
    }
  }
}

spec fn selects_only_allowed(
  decision: Decision,
  state: State,
  shopper: Shopper,
  lineup: Lineup,
  now: Moment,
) -> Bool {
  :selected(rank, _) = decision else return true
  lineup.entries.get(rank) is some(entry) and promises.may_contact(state, shopper, entry.id, now)
}

proof fn new_contacts_keep_limits(
  before: State,
  after: State,
  lines: [Line],
  batch_id: Text,
  now: Moment,
) {
  require adds_contacts(before.contacts, after.contacts, lines, batch_id, now)
  require identical(after.policy, before.policy), identical(after.campaigns, before.campaigns)
  require every line in lines {
    if line.campaign is some(id) {
      before.campaigns.row(id) is some(chosen)
        and promises.has_room(before, line.shopper, id, chosen.value, now)
    }
  }

  claim keeps_limits(before.contacts, after, now)

  prove every ((shopper, at, batch), row) in after.contacts.entries() {
    every limit: Limit {
      every only: Text? {
        if before.contacts.row((shopper, at, batch)) is none
            and count_saved(before.contacts, shopper, limit.per, only, now) < limit.contacts {
          is_kept(limit, after.contacts, shopper, only, now)
        }
      }
    }
  } by {
    one_more_keeps_limit(limit, before.contacts, after.contacts, shopper, at, batch, row, only)
  }
}

proof fn heading_is_right(
  state: State,
  shopper: Shopper,
  id: Text,
  lineup: Lineup,
  rank: Size,
  candidate: Candidate,
  now: Moment,
) {
  require state.is_lineup_accurate(lineup, id),
    state.is_candidate_accurate(candidate, shopper, lineup, now)
  require rank < lineup.entries.size, lineup.entries[rank].id == id
  require every better in lineup.entries[..rank] { better.id != id }

  spec tried = lineup.entries[rank].campaign.value
  claim trial.heading_in(lineup, rank, candidate)
    == promises.heading_for(state, shopper, id, tried, candidate.as_of, now)

  // The lineup has every rival, so passing over those that rank higher is the same as being best.
  prove every (other, stored) in state.campaigns.entries() {
    if stored.active {
      any entry in lineup.entries { entry.id == other and identical(entry.campaign, stored) }
    }
  }
}
