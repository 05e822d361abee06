// The stored data, and the rules that every change to it has to pass.
import server/saved_state { Tx }
import server/store

pub data OptOut { since: Moment }

pub type State {
  pub opt_outs: store.Table<Text, OptOut> = store.Table(),  // by shopper
}

pub State is store.Tables

pub const database = saved_state.Database<State>.new()

// Opting out again keeps the first date.
pub fn State.opt_out(edit self, shopper: Text, now: Moment) {
  if not @opt_outs.has(shopper) { @opt_outs.insert(shopper, OptOut { since: now }) }
}

pub State is saved_state.Stored {
  fn rules(_before: State, after: State, edit _tx: Tx) {
    // A new table won't compile until it's listed here. Give it a rule, or write `name: _`.
    State { opt_outs: _ } = after
  }
}
