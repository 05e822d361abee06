// Campaigns' goals, and who was enrolled to measure them. Goals are kept here and not in their
// campaigns, since they can outlast them, and no decision may depend on one.
import server/store
import ./goal { Goal }

pub type Results {
  // By campaign. A goal may be too large for a row on disk.
  pub readonly goals: store.Table<Text, Frozen<Goal>> = store.Table(),
}

pub Results is store.Tables

pub fn Results.new() -> Results { Results {} }

pub fn Results.goal_of(self, campaign: Text) -> Goal? {
  @goals.get(campaign).map(stored => stored.value)
}

pub fn Results.set_goal(edit self, campaign: Text, wanted: Goal?) {
  match wanted {
    some(new) => @goals.put(campaign, Frozen.of(new))
    none => @goals.remove(campaign)
  }
}
