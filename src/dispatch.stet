// Runs a batch against the stored data, either for real or as a trial.
import error
import ./batch { Batch }
import ./choice
import ./report { Report }
import ./state { Sent, State }
import ./trial { Trial }

pub fn commit(edit state: State, batch: Batch, batch_id: Text, now: Moment) -> Report {
  as_of = batch.complete_until(now)
  lineup = state.lineup()
  decisions = batch.shoppers.map(
    shopper => choice.decide(lineup, state.candidate(shopper, lineup, as_of, now))
  )
  report = Report(lineup, batch.shoppers, decisions)

  for shopper in batch.shoppers {
    if shopper.opted_out { state.opt_out(shopper.id, now) }
  }

  for line in report.decisions {
    if line.campaign is some(campaign) {
      state.contacts.insert((line.shopper, now, batch_id), Sent { campaign })
    }
  }

  report
}

// The campaign competes with the active ones, whether or not it's active itself.
pub fn run_trial(state: State, id: Text, batch: Batch, now: Moment) -> Trial {
  as_of = batch.complete_until(now)
  lineup = state.lineup(on_trial: id)
  rank = error.found(lineup.entries.find_where(entry => entry.id == id))
  fates = batch.shoppers.map(shopper => {
    trial.fate_of(lineup, rank, state.candidate(shopper, lineup, as_of, now))
  })

  Trial(lineup.entries[rank].campaign.audience, fates)
}
