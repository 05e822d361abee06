// Runs a batch against the stored data, either for real or as a trial.
part proofs/dispatch

import error
import ./batch { Batch, Shopper }
import ./campaign { Lineup }
import ./choice { Candidate, Decision, Draft }
import ./contact { ContactKey, ContactRow, Contacts, count_saved, is_kept, one_more_keeps_limit }
import ./limits { Limit }
import ./promises
import ./report { Line, Report }
import ./state { OptOut, OptOuts, State, keeps_limits }
import ./survey { Survey }
import ./trial { Fate, Heading, Trial }

// Decisions from a survey of the data. Searching the histories is the slow part, so it's done
// outside the change, where it keeps no opt-out waiting.
pub type Plan { lineup: Lineup, as_of: Moment, drafts: List<Draft> }

// A proof can't follow a plan out of the task that searches, so the claims that rely on its search
// have this as a condition. A plan that held its batch wouldn't need it, but would have to copy it.
spec fn Plan.is_for(self, batch: Batch) -> Bool {
  @drafts.size == batch.shoppers.size and every index, shopper in batch.shoppers {
    @drafts[index].is_for(@lineup, shopper.id, shopper.events, @as_of)
  }
}

pub fn Plan.new(survey: Survey, batch: Batch) -> Plan {
  claim if succeeds { result.is_for(batch) }
  claim if succeeds {
    result.as_of == (batch.as_of else survey.now) and result.as_of <= survey.now
  }

  claim fails == (batch.as_of is some(given) and given > survey.now)

  as_of = batch.complete_until(survey.now)
  drafts = List.filled_by(batch.shoppers.size, index => {
    choice.decide(survey.lineup, survey.candidate(batch, index, as_of))
  })

  Plan { lineup: survey.lineup, as_of, drafts }
}

// The planned decision for the batch's shopper at this position, or none if the data has overtaken
// it, so that they have to be searched again. A change of lineup overtakes every decision.
// Comparing lineups is slow, so the caller does that once for the whole batch.
fn Plan.decision_if_it_stands(
  self,
  index: Size,
  candidate: Candidate,
  lineup: Lineup,
  is_same_lineup: Bool,
) -> Decision? {
  proved require is_same_lineup == (lineup == @lineup)
  claim if result is some(:selected(rank, _)) { candidate.may_be_sent(lineup, rank) }
  claim if result is some(decision) and @drafts.get(index) is some(draft) {
    if draft.is_for(@lineup, candidate.id, candidate.events, candidate.as_of) {
      draft.is_for(lineup, candidate.id, candidate.events, candidate.as_of)
        and choice.is_right(decision, lineup, candidate)
    }
  }

  if not is_same_lineup { return none }
  draft = @drafts[index]
  proof choice.draft_suits_equal_lineup(
    draft, @lineup, lineup, candidate.id, candidate.events, candidate.as_of,
  )
  choice.confirm(draft, lineup, candidate)
}

// Searches again for the shoppers whose decisions the data has overtaken.
pub fn Plan.revised(self, survey: Survey, batch: Batch) -> Plan {
  claim result.as_of == @as_of
  claim if @is_for(batch) { result.is_for(batch) }

  lineup = survey.lineup
  is_same_lineup = lineup == @lineup
  var drafts = List<Draft>()
  for index in 0..batch.shoppers.size {
    candidate = survey.candidate(batch, index, @as_of)
    stands = @decision_if_it_stands(index, candidate, lineup, is_same_lineup) is not none
    drafts.push(if stands { @drafts[index] } else { choice.decide(lineup, candidate) })
  }

  Plan { lineup, as_of: @as_of, drafts }
}

// The data has changed since the plan was made, so that a shopper has to be searched again.
pub data Overtaken {}

// Reports the plan's decisions, after making again any that the data has overtaken.
fn Plan.confirm(self, state: State, batch: Batch, now: Moment, may_search: Bool) -> Report {
  claim if may_search { succeeds }
  claim if succeeds { result.submitted == batch.shoppers.size and result.adds_up() }
  claim if succeeds {
    every index, shopper in batch.shoppers {
      promises.is_allowed(result.decisions[index], state, shopper, now)
    }
  }

  claim if succeeds and @is_for(batch) {
    every index, shopper in batch.shoppers {
      promises.is_right(result.decisions[index], state, shopper, @as_of, now)
    }
  }

  lineup = state.lineup()
  is_same_lineup = lineup == @lineup
  var decisions = List<Decision>()
  for index, shopper in batch.shoppers {
    invariant decisions.size == index
    invariant every done in 0..index {
      selects_only_allowed(decisions[done], state, batch.shoppers[done], lineup, now)
    }

    invariant if @is_for(batch) {
      every done in 0..index {
        makes_right_line(decisions[done], state, batch.shoppers[done], lineup, @as_of, now)
      }
    }

    candidate = state.candidate(shopper, lineup, @as_of, now)
    confirmed = @decision_if_it_stands(index, candidate, lineup, is_same_lineup)
    if confirmed is none and not may_search { fail Overtaken {} }
    decision = confirmed else choice.decide(lineup, candidate).decision
    proof decision_makes_right_line(decision, state, shopper, lineup, candidate, now)
    decisions.push(decision)
  }

  Report(lineup, batch.shoppers, decisions)
}

// Records the batch's contacts, opt-outs and results. Unless it may search, it fails if the plan
// has been overtaken.
pub fn commit(
  edit state: State,
  batch: Batch,
  plan: Plan,
  batch_id: Text,
  now: Moment,
  may_search: Bool,
) -> Report {
  claim if may_search { succeeds }
  claim if not may_search { choice.decide never called }
  claim if fails { identical(state, old state) }
  claim if succeeds { result.submitted == batch.shoppers.size and result.adds_up() }
  claim if succeeds {
    every index, shopper in batch.shoppers {
      promises.is_allowed(result.decisions[index], old state, shopper, now)
    }
  }

  claim if succeeds and plan.is_for(batch) {
    every index, shopper in batch.shoppers {
      promises.is_right(result.decisions[index], old state, shopper, plan.as_of, now)
    }
  }

  claim if succeeds {
    adds_opt_outs(old state.opt_outs, state.opt_outs, batch.shoppers, now)
  }

  claim if succeeds {
    adds_contacts(old state.contacts, state.contacts, result.decisions, batch_id, now)
  }

  claim if succeeds {
    state.contacts.count_in(:all) == (old state).contacts.count_in(:all) + result.selected
  }

  claim if (old state).results.is_valid() {
    state.results.is_valid() and state.results.preserves(old state.results, now)
  }

  claim if succeeds and (old state).results.is_valid() {
    state.results.records(
      old state.results,
      batch.shoppers,
      result.decisions,
      state.policy.holdout_percent,
      plan.as_of,
      now,
    )
  }

  claim identical(state, State {
    ..old state,
    opt_outs: state.opt_outs,
    contacts: state.contacts,
    results: state.results,
  })

  claim if (old state).has_noted_all_contacts() { state.has_noted_all_contacts() }
  claim keeps_limits(old state.contacts, state, now)
  claim if succeeds {
    every line in result.decisions {
      line.campaign is none or not state.is_opted_out(line.shopper, now)
    }
  }

  report = plan.confirm(state, batch, now, may_search)
  save_opt_outs(edit state, batch.shoppers, now)
  save_contacts(edit state.contacts, report.decisions, batch_id, now)
  state.results.record(
    batch.shoppers, report.decisions, state.policy.holdout_percent, plan.as_of, now,
  )

  // Each shopper had room for one more contact, and is in the batch only once.
  prove batch.shoppers.all_distinct(shopper => shopper.id)
  proof new_contacts_keep_limits(old state, state, report.decisions, batch_id, now)
  report
}

// Each of these shoppers who opted out has an opt-out with no end, and nothing else has changed.
spec fn adds_opt_outs(before: OptOuts, after: OptOuts, shoppers: [Shopper], now: Moment) -> Bool {
  every id: Text {
    if any shopper in shoppers { shopper.id == id and shopper.opted_out } {
      since = if before.row(id) is some(saved) and saved.holds_at(now) { saved.since } else { now }
      after.row(id) == OptOut { since, until: none }
    } else {
      after.row(id) == before.row(id)
    }
  }
}

fn save_opt_outs(edit state: State, shoppers: [Shopper], now: Moment) {
  claim adds_opt_outs(old state.opt_outs, state.opt_outs, shoppers, now)

  for shopper in shoppers {
    if shopper.opted_out { state.opt_out(shopper.id, now) }
  }
}

// Each line that has a campaign has a new contact by that campaign, and nothing else has changed.
spec fn adds_contacts(
  before: Contacts,
  after: Contacts,
  lines: [Line],
  batch_id: Text,
  now: Moment,
) -> Bool {
  every line in lines {
    key = (line.shopper, now, batch_id)
    if line.campaign is not none {
      before.row(key) is none and after.row(key)?.campaign == line.campaign
    }
  }
    and every key: ContactKey {
      after.row(key) == before.row(key) or any line in lines {
        line.campaign is not none and key == (line.shopper, now, batch_id)
      }
    }
}

fn save_contacts(edit contacts: Contacts, lines: [Line], batch_id: Text, now: Moment) {
  claim adds_contacts(old contacts, contacts, lines, batch_id, now)
  claim contacts.count_in(:all)
    == (old contacts).count_in(:all) + lines.count(line => line.campaign is not none)

  for done, line in lines {
    invariant contacts.count_in(:all)
      == (old contacts).count_in(:all) + lines[..done].count(saved => saved.campaign is not none)

    if line.campaign is some(campaign) {
      contacts.insert((line.shopper, now, batch_id), ContactRow { campaign })
    }
  }
}

// The campaign competes with the active ones, whether or not it's active itself.
pub fn run_trial(survey: Survey, id: Text, batch: Batch) -> Trial {
  spec now = survey.now
  claim every state: State {
    if survey.is_of(state, batch, id) {
      fails == (state.campaigns.row(id) is none or (batch.as_of else now) > now)
    }
  }

  claim if succeeds {
    result.submitted == batch.shoppers.size
      and result.selected + result.excluded() == result.submitted
  }

  claim every state: State {
    if succeeds and survey.is_of(state, batch, id) and state.campaigns.row(id) is some(tried) {
      every heading: Heading {
        result.total(heading) == batch.shoppers.count(shopper => {
          promises.heading_for(state, shopper, id, tried.value, batch.as_of else now, now)
            == heading
        })
      }
    }
  }

  as_of = batch.complete_until(survey.now)
  lineup = survey.lineup
  rank = error.found(lineup.rank_of(id))
  spec tried = lineup.entries[rank].campaign.value
  var fates = List<Fate>()
  for done, shopper in batch.shoppers {
    invariant fates.size == done and every state: State {
      if survey.is_of(state, batch, id) {
        every heading: Heading {
          fates.count(fate => fate.heading() == heading) == batch.shoppers[..done].count(judged => {
            promises.heading_for(state, judged, id, tried, as_of, now) == heading
          })
        }
      }
    }

    candidate = survey.candidate(batch, done, as_of)
    prove every state: State {
      if survey.is_of(state, batch, id) {
        trial.heading_in(lineup, rank, candidate)
          == promises.heading_for(state, shopper, id, tried, as_of, now)
      }
    } by {
      heading_is_right(state, shopper, id, lineup, rank, candidate, now)
    }

    fates.push(trial.fate_of(lineup, rank, candidate))
  }

  Trial(lineup.entries[rank].campaign.audience, fates)
}
