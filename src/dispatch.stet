// Decides a batch against the stored data, and records its contacts and opt-outs.
import ./batch { Batch }
import ./choice
import ./report { Report }
import ./state { Sent, State }

pub fn commit(edit state: State, batch: Batch, batch_id: Text, now: Moment) -> Report {
  as_of = batch.complete_until(now)
  lineup = state.lineup()
  decisions = batch.shoppers.map(
    shopper => choice.decide(lineup, state.candidate(shopper, lineup, as_of, now))
  )
  report = Report(lineup, batch.shoppers, decisions)

  for shopper in batch.shoppers {
    if shopper.opted_out { state.opt_out(shopper.id, now) }
  }

  for line in report.decisions {
    if line.campaign is some(campaign) {
      state.contacts.insert((line.shopper, now, batch_id), Sent { campaign })
    }
  }

  report
}
