import ./enrollment { Counts, Tally }
import ./samples { daily, for_viewers, history, hour, purchase }

// The campaign that Ann gets, or else why not, if this happens between the plan and its commit.
fn after(meanwhile: fn(edit State)) -> Text {
  outcome(_ => {}, meanwhile)
}

// The plan is made at hour 2, and committed at hour 3.
fn outcome(earlier: fn(edit State), meanwhile: fn(edit State)) -> Text {
  var state = State {}
  for entry in [for_viewers("high", 2, [daily]), for_viewers("low", 1)] {
    state.campaigns.put(entry.id, entry.campaign)
  }

  earlier(edit state)
  batch = Batch { shoppers: [Shopper { id: "ann", opted_out: false, events: history("view@1") }] }
  plan = Plan(Survey(state, batch, hour(2)), batch)
  meanwhile(edit state)

  // A revised plan needs no further search, and gives the same answer.
  var other = copy state
  revised = plan.revised(Survey(state, batch, hour(3)), batch)
  report = commit(edit state, batch, plan, "batch", hour(3), may_search: true)
  expect commit(edit other, batch, revised, "batch", hour(3), may_search: false) == report
  line = report.decisions[0]
  line.campaign else line.outcome.name
}

test "a plan stands if nothing has changed" {
  expect after(_ => {}) == "high"
}

test "an opt-out that arrives during a batch counts" {
  expect after(state => state.opt_out("ann", hour(2))) == "opted_out"
}

test "a contact that's made during a batch counts" {
  row = ContactRow { campaign: "high" }
  expect after(state => state.contacts.insert(("ann", hour(2), "other"), row)) == "low"
}

test "a marketer's change during a batch counts" {
  expect after(state => state.campaigns.remove("high")) == "low"
  expect after(state => state.campaigns.put("top", for_viewers("top", 3).campaign)) == "top"
  expect after(state => state.policy.holdout_percent = 100) == "held_out"
  expect after(
    state => _ =
      state.campaigns.update("high", high => high.edit_value(it => it.audience[0].times = 2))
  ) == "low"
}

// A daily limit counts this contact when the plan is made, but not when it's committed.
fn contact_yesterday(edit state: State) {
  state.contacts.insert(("ann", hour(3 - 24), "other"), ContactRow { campaign: "high" })
}

test "a limit that lapses during a batch no longer counts" {
  expect outcome(contact_yesterday, _ => {}) == "high"
  expect outcome(
    state => {
      contact_yesterday(edit state)
      state.policy.limits = [daily]
    },
    _ => {},
  ) == "high"
}

fn hold_out_of_high(edit state: State) {
  state.campaigns.put("high", for_viewers("high", 2, [daily], holdout_percent: 100).campaign)
}

test "a shopper isn't held out if another batch uses up their limit first" {
  expect outcome(
    state => {
      hold_out_of_high(edit state)
      state.policy.limits = [daily]
    },
    state => state.contacts.insert(("ann", hour(2), "other"), ContactRow { campaign: "low" }),
  ) == "contact_limit"
}

test "a shopper is held out of a campaign whose limit lapses during a batch" {
  expect outcome(
    state => {
      hold_out_of_high(edit state)
      contact_yesterday(edit state)
    },
    _ => {},
  ) == "held_out"
}

test "an opt-out that's lifted during a batch no longer counts" {
  expect outcome(state => state.opt_out("ann", hour(0)), state => state.opt_outs.remove("ann"))
    == "high"
}

test "a break that begins during a batch counts" {
  expect after(state => state.opt_out("ann", hour(2), until: hour(7 * 24))) == "opted_out"
}

test "a break has to be over when the batch is saved, and needn't be when it's searched" {
  expect outcome(state => state.opt_out("ann", hour(0), until: hour(3)), _ => {}) == "high"
  expect outcome(state => state.opt_out("ann", hour(0), until: hour(3) + 1us), _ => {})
    == "opted_out"
}

test "an opt-out that arrives during a batch comes before any other reason" {
  expect outcome(
    state => state.policy.holdout_percent = 100,
    state => state.opt_out("ann", hour(2)),
  ) == "opted_out"
}

fn just_ann(words: Str) -> Batch {
  Batch { shoppers: [Shopper { id: "ann", opted_out: false, events: history(words) }] }
}

// Searches all of the batches, and only then saves them.
fn overlap(edit state: State, batches: [Batch], now: Moment) {
  plans = batches.map(batch => Plan(Survey(state, batch, now), batch))
  for index, batch in batches {
    _ = commit(edit state, batch, plans[index], "{index}", now, may_search: false)
  }
}

test "of two batches that overlap, the first to be saved enrolls or settles a shopper" {
  var state = State {}
  state.campaigns.put("boots", for_viewers("boots", 1, holdout_percent: 100).campaign)
  state.results.set_goal("boots", purchase)
  (viewed, bought) = (just_ann("view@-1"), just_ann("view@-1 purchase@24"))
  overlap(edit state, [viewed, viewed], hour(0))
  expect state.results.tally_of("boots") == Tally { held_out: Counts { pending: 1 } }

  (batches, held_out) = each(
    ([bought, viewed], Counts { converted: 1 }),
    ([viewed, bought], Counts { not_converted: 1 }),
  )
  overlap(edit state, batches, hour(8 * 24))
  expect state.results.tally_of("boots") == Tally { held_out }
}

test "a goal that's added during a batch counts, and the enrollment is dated when it's saved" {
  var state = State {}
  state.campaigns.put("boots", for_viewers("boots", 1).campaign)
  batch = just_ann("view@1")
  plan = Plan(Survey(state, batch, hour(2)), batch)
  state.results.set_goal("boots", purchase)
  _ = commit(edit state, batch, plan, "batch", hour(3), may_search: false)
  expect state.results.enrollment_of("ann", "boots")?.enrolled_at == hour(3)
}
