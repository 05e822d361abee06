// Runs a batch against the stored data, either for real or as a trial.
import error
import ./batch { Batch }
import ./campaign { Lineup }
import ./choice { Decision }
import ./report { Report }
import ./state { Sent, State }
import ./trial { Trial }

// Decisions from a snapshot of the data. Searching the histories is the slow part, so it's done
// outside the change, where it keeps no opt-out waiting.
pub type Plan { lineup: Lineup, as_of: Moment, decisions: List<Decision> }

pub fn Plan.new(state: State, batch: Batch, now: Moment) -> Plan {
  as_of = batch.complete_until(now)
  lineup = state.lineup()
  decisions = batch.shoppers.map(shopper => {
    choice.decide(lineup, state.candidate(shopper, lineup, as_of, now))
  })

  Plan { lineup, as_of, decisions }
}

// Brings the plan up to date, and records the batch's contacts and opt-outs.
pub fn commit(edit state: State, batch: Batch, plan: Plan, batch_id: Text, now: Moment) -> Report {
  lineup = state.lineup()
  is_same_lineup = lineup == plan.lineup
  decisions = List.filled_by(batch.shoppers.size, index => {
    candidate = state.candidate(batch.shoppers[index], lineup, plan.as_of, now)
    planned = plan.decisions[index]
    if is_same_lineup and choice.still_stands(planned, lineup, candidate) {
      copy planned
    } else {
      choice.decide(lineup, candidate)
    }
  })

  report = Report(lineup, batch.shoppers, decisions)

  for shopper in batch.shoppers {
    if shopper.opted_out { state.opt_out(shopper.id, now) }
  }

  for line in report.decisions {
    if line.campaign is some(campaign) {
      state.contacts.insert((line.shopper, now, batch_id), Sent { campaign })
    }
  }

  report
}

// The campaign competes with the active ones, whether or not it's active itself.
pub fn run_trial(state: State, id: Text, batch: Batch, now: Moment) -> Trial {
  as_of = batch.complete_until(now)
  lineup = state.lineup(on_trial: id)
  rank = error.found(lineup.entries.find_where(entry => entry.id == id))
  fates = batch.shoppers.map(shopper => {
    trial.fate_of(lineup, rank, state.candidate(shopper, lineup, as_of, now))
  })

  Trial(lineup.entries[rank].campaign.audience, fates)
}
