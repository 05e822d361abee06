import ./samples { daily, for_viewers, history, hour }

// The campaign that Ann gets, or else why not, if this happens between the plan and its commit.
fn after(meanwhile: fn(edit State)) -> Text {
  var state = State {}
  for entry in [for_viewers("high", 2, [daily]), for_viewers("low", 1)] {
    state.campaigns.put(entry.id, entry.campaign)
  }

  batch = Batch { shoppers: [Shopper { id: "ann", opted_out: false, events: history("view@1") }] }
  plan = Plan(state, batch, hour(2))
  meanwhile(edit state)
  line = commit(edit state, batch, plan, "batch", hour(3)).decisions[0]
  line.campaign else line.outcome.name
}

test "a plan stands if nothing has changed" {
  expect after(_ => {}) == "high"
}

test "an opt-out that arrives during a batch counts" {
  expect after(state => state.opt_out("ann", hour(2))) == "opted_out"
}

test "a contact that's made during a batch counts" {
  sent = Sent { campaign: "high" }
  expect after(state => state.contacts.insert(("ann", hour(2), "other"), sent)) == "low"
}

test "a marketer's change during a batch counts" {
  expect after(state => state.campaigns.remove("high")) == "low"
  expect after(state => state.campaigns.put("top", for_viewers("top", 3).campaign)) == "top"
  expect after(state => state.policy.holdout_percent = 100) == "held_out"
  expect after(
    state => _ =
      state.campaigns.update("high", high => high.edit_value(it => it.audience[0].times = 2))
  ) == "low"
}
