// Runs a batch against the stored data, either for real or as a trial.
part proofs/dispatch

import error
import ./batch { Batch, Shopper }
import ./campaign { Lineup }
import ./choice { Candidate, Decision, Draft }
import ./promises
import ./report { Line, Report }
import ./state { Sent, State }
import ./trial { Trial }

// Decisions from a snapshot of the data. Searching the histories is the slow part, so it's done
// outside the change, where it keeps no opt-out waiting.
pub type Plan { lineup: Lineup, as_of: Moment, drafts: List<Draft> }

// A proof can't follow a plan out of `database.read`, so the claims that rely on its search have
// this as a condition. A plan that held its batch wouldn't need it, but would have to copy it.
spec fn Plan.is_for(self, batch: Batch) -> Bool {
  @drafts.size == batch.shoppers.size and every index, shopper in batch.shoppers {
    @drafts[index].is_for(@lineup, shopper.id, shopper.events, @as_of)
  }
}

pub fn Plan.new(state: State, batch: Batch, now: Moment) -> Plan {
  claim if succeeds { result.is_for(batch) }
  claim if succeeds {
    result.as_of == (batch.as_of else now) and result.as_of <= now
  }

  claim fails == (batch.as_of is some(given) and given > now)

  as_of = batch.complete_until(now)
  lineup = state.lineup()
  drafts = batch.shoppers.map(shopper => {
    choice.decide(lineup, state.candidate(shopper, lineup, as_of, now))
  })

  Plan { lineup, as_of, drafts }
}

// Reports the plan's decisions, after making again any that the data has overtaken.
fn Plan.confirm(self, state: State, batch: Batch, now: Moment) -> Report {
  claim result.submitted == batch.shoppers.size and result.adds_up()
  claim every index, shopper in batch.shoppers {
    promises.is_allowed(result.decisions[index], state, shopper, now)
  }

  claim if @is_for(batch) {
    every index, shopper in batch.shoppers {
      promises.is_right(result.decisions[index], state, shopper, @as_of, now)
    }
  }

  lineup = state.lineup()
  is_same_lineup = lineup == @lineup
  var decisions = List<Decision>()
  for index, shopper in batch.shoppers {
    invariant decisions.size == index
    invariant every done in 0..index {
      selects_only_allowed(decisions[done], state, batch.shoppers[done], lineup, now)
    }

    invariant if @is_for(batch) {
      every done in 0..index {
        makes_right_line(decisions[done], state, batch.shoppers[done], lineup, @as_of, now)
      }
    }

    candidate = state.candidate(shopper, lineup, @as_of, now)
    decision = if is_same_lineup {
      draft = @drafts[index]
      proof choice.draft_suits_equal_lineup(
        draft, @lineup, lineup, candidate.id, candidate.events, candidate.as_of,
      )
      choice.confirm(draft, lineup, candidate)
    } else {
      choice.decide(lineup, candidate).decision
    }

    proof selection_is_allowed(decision, state, shopper, lineup, candidate)
    proof decision_makes_right_line(decision, state, shopper, lineup, candidate)
    decisions.push(decision)
  }

  Report(lineup, batch.shoppers, decisions)
}

// Records the batch's contacts and opt-outs.
pub fn commit(edit state: State, batch: Batch, plan: Plan, batch_id: Text, now: Moment) -> Report {
  claim result.submitted == batch.shoppers.size and result.adds_up()
  claim every index, shopper in batch.shoppers {
    promises.is_allowed(result.decisions[index], old state, shopper, now)
  }

  claim if plan.is_for(batch) {
    every index, shopper in batch.shoppers {
      promises.is_right(result.decisions[index], old state, shopper, plan.as_of, now)
    }
  }

  report = plan.confirm(state, batch, now)
  for shopper in batch.shoppers {
    if shopper.opted_out { state.opt_out(shopper.id, now) }
  }

  for line in report.decisions {
    if line.campaign is some(campaign) {
      state.contacts.insert((line.shopper, now, batch_id), Sent { campaign })
    }
  }

  report
}

// The campaign competes with the active ones, whether or not it's active itself.
pub fn run_trial(state: State, id: Text, batch: Batch, now: Moment) -> Trial {
  as_of = batch.complete_until(now)
  lineup = state.lineup(on_trial: id)
  rank = error.found(lineup.entries.find_where(entry => entry.id == id))
  fates = batch.shoppers.map(shopper => {
    trial.fate_of(lineup, rank, state.candidate(shopper, lineup, as_of, now))
  })

  Trial(lineup.entries[rank].campaign.audience, fates)
}
