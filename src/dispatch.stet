// Runs a batch against the stored data, either for real or as a trial.
import error
import ./batch { Batch, Shopper }
import ./campaign { Lineup }
import ./choice { Decision, Draft }
import ./holdout
import ./report { Report }
import ./state { Sent, State }
import ./trial { Trial }

// Decisions from a snapshot of the data. Searching the histories is the slow part, so it's done
// outside the change, where it keeps no opt-out waiting.
pub type Plan { lineup: Lineup, as_of: Moment, drafts: List<Draft> }

pub fn Plan.new(state: State, batch: Batch, now: Moment) -> Plan {
  as_of = batch.complete_until(now)
  lineup = state.lineup()
  drafts = batch.shoppers.map(shopper => {
    choice.decide(lineup, state.candidate(shopper, lineup, as_of, now))
  })

  Plan { lineup, as_of, drafts }
}

// The shopper hasn't opted out, and is in neither holdout group. The campaign is active.
spec fn is_allowed(state: State, shopper: Shopper, id: Text) -> Bool {
  not shopper.opted_out
    and state.opt_outs.row(shopper.id) is none
    and not holdout.is_member(holdout.retailer_group, state.policy.holdout_percent, shopper.id)
    and state.campaigns.row(id) is some(chosen)
    and chosen.active
    and not holdout.is_member(id, chosen.holdout_percent, shopper.id)
}

// Reports the plan's decisions, after making again any that the data has overtaken.
fn Plan.confirm(self, state: State, batch: Batch, now: Moment) -> Report {
  claim result.decisions.size == batch.shoppers.size
  claim every index, shopper in batch.shoppers {
    if result.decisions[index].campaign is some(id) { is_allowed(state, shopper, id) }
  }

  lineup = state.lineup()
  is_same_lineup = lineup == @lineup
  var decisions = List<Decision>()
  for index, shopper in batch.shoppers {
    invariant decisions.size == index
    invariant every done in 0..index {
      if decisions[done] is :selected(rank, _) {
        rank < lineup.entries.size
          and is_allowed(state, batch.shoppers[done], lineup.entries[rank].id)
      }
    }

    candidate = state.candidate(shopper, lineup, @as_of, now)
    decision = if is_same_lineup {
      choice.confirm(@drafts[index], lineup, candidate)
    } else {
      choice.decide(lineup, candidate).decision
    }

    prove if decision is :selected(rank, _) {
      rank < lineup.entries.size and is_allowed(state, shopper, lineup.entries[rank].id)
    }

    decisions.push(decision)
  }

  Report(lineup, batch.shoppers, decisions)
}

// Records the batch's contacts and opt-outs.
pub fn commit(edit state: State, batch: Batch, plan: Plan, batch_id: Text, now: Moment) -> Report {
  claim every index, shopper in batch.shoppers {
    if result.decisions[index].campaign is some(id) { is_allowed(old state, shopper, id) }
  }

  report = plan.confirm(state, batch, now)
  for shopper in batch.shoppers {
    if shopper.opted_out { state.opt_out(shopper.id, now) }
  }

  for line in report.decisions {
    if line.campaign is some(campaign) {
      state.contacts.insert((line.shopper, now, batch_id), Sent { campaign })
    }
  }

  report
}

// The campaign competes with the active ones, whether or not it's active itself.
pub fn run_trial(state: State, id: Text, batch: Batch, now: Moment) -> Trial {
  as_of = batch.complete_until(now)
  lineup = state.lineup(on_trial: id)
  rank = error.found(lineup.entries.find_where(entry => entry.id == id))
  fates = batch.shoppers.map(shopper => {
    trial.fate_of(lineup, rank, state.candidate(shopper, lineup, as_of, now))
  })

  Trial(lineup.entries[rank].campaign.audience, fates)
}
