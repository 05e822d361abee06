// The stored data, and the rules that every change to it has to pass.
import server/saved_state { Tx }
import server/store
import ./campaign { Campaign, Policy }

pub data OptOut { since: Moment }

pub type State {
  pub policy: Policy = Policy { limits: [], holdout_percent: 0 },
  pub campaigns: store.Table<Text, Campaign> = store.Table(),  // by id
  pub opt_outs: store.Table<Text, OptOut> = store.Table(),     // by shopper
}

pub State is store.Tables

pub const database = saved_state.Database<State>.new()

// Opting out again keeps the first date.
pub fn State.opt_out(edit self, shopper: Text, now: Moment) {
  if not @opt_outs.has(shopper) { @opt_outs.insert(shopper, OptOut { since: now }) }
}

pub State is saved_state.Stored {
  fn rules(_before: State, after: State, edit tx: Tx) {
    // A new table won't compile until it's listed here. Give it a rule, or write `name: _`.
    State { policy: _, campaigns, opt_outs: _ } = after

    tx.guard_rule(
      "there are at most 1,000 campaigns",
      campaigns.size() <= 1000,
      message: "There are too many campaigns. Remove one first.",
    )
  }
}
