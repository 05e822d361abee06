// Examples of rule 10: only those who could have been contacted count as held out.
import json
import sim
import server/scenarios { move_clock }
import ./audience { Step }
import ./batch { Batch, Shopper }
import ./campaign { Campaign, Policy }
import ./dispatch { Overtaken, Plan, commit }
import ./report { Line }
import ./samples { for_carts, once_a_minute, weekly }
import ./scenes {
  contact_count, save_campaign, save_policy, shopper, start_time, submit, trial_of, with_boots,
}
import ./state { State }
import ./survey { Survey }

// Boots outranks the news.
const news = Campaign { ..for_carts, priority: 0, audience: [Step { action: "visit" }] }
const visit = "visit@-1"
const cart = "cart@-1"

fn with_campaigns(scene: fn()) {
  with_boots(for_carts, () => {
    save_campaign("news", news)
    scene()
  })
}

// For each shopper, the campaign that they get, or else why not.
fn outcomes(shoppers: [Shopper]) -> List<Text> {
  json.decode<List<Line>>(submit(shoppers).json_at("decisions")).map(line => {
    if line.held_out_of is some(id) { return "{line.outcome.name} of {id}" }
    line.campaign else line.outcome.name
  })
}

test "the held-out and the selected both come from those who have room" with scenarios {
  set_time_limit(120s)
  with_campaigns(() => {
    save_policy(Policy { limits: [weekly], holdout_percent: 0 })
    save_campaign("boots", Campaign { ..for_carts, holdout_percent: 10 })
    visitors = List.filled_by(5_000, number => shopper("s{number}", visit))
    expect outcomes(visitors).count(outcome => outcome == "news") == 5_000

    shoppers = List.filled_by(10_000, number => shopper("s{number}", cart))
    for (reply, prefix) in [(trial_of("boots", shoppers), ""), (submit(shoppers), "excluded.")] {
      expect reply.int_at("selected") == 4_458
      expect reply.int_at("{prefix}held_out") == 542
      expect reply.int_at("{prefix}contact_limit") == 5_000
    }
  })
}

test "a shopper is held out once their limit lapses, and that isn't a contact" with scenarios {
  sim.set_max_delay(0ms)
  with_campaigns(() => {
    save_policy(Policy { limits: [once_a_minute], holdout_percent: 0 })
    save_campaign("boots", Campaign { ..for_carts, holdout_percent: 100 })
    expect outcomes([shopper("ann", visit)]) == ["news"]
    move_clock(59s)
    expect outcomes([shopper("ann", cart)]) == ["contact_limit"]
    expect submit([shopper("ann", cart)]).json_at("decisions.0.held_out_of") == "null"
    move_clock(1s)
    expect outcomes([shopper("ann", cart)]) == ["held_out of boots"]
    expect contact_count("ann") == 1
  })
}

test "being held out goes by the contacts as they stand when the batch is saved" {
  var state = State { policy: Policy { limits: [once_a_minute], holdout_percent: 0 } }
  state.campaigns.put("boots", Frozen.of(Campaign { ..for_carts, holdout_percent: 100 }))
  state.campaigns.put("news", Frozen.of(news))
  carts = Batch { shoppers: [shopper("ann", cart)] }
  visits = Batch { shoppers: [shopper("ann", visit)] }
  now = start_time

  plan = Plan(Survey(state, carts, now), carts)
  first = commit(
    edit state,
    visits,
    Plan(Survey(state, visits, now), visits),
    "visits",
    now,
    may_search: false,
  )
  expect first.decisions[0].campaign == "news"
  expect commit(edit state, carts, plan, "carts", now, may_search: false) fails Overtaken {}
  second = commit(edit state, carts, plan, "carts", now, may_search: true)
  expect second.decisions == [Line { shopper: "ann", outcome: :contact_limit }]
}

test "the policy's limit comes before the retailer's holdout group" with scenarios {
  with_campaigns(() => {
    save_policy(Policy { limits: [weekly], holdout_percent: 0 })
    expect outcomes([shopper("ann", visit)]) == ["news"]
    save_policy(Policy { limits: [weekly], holdout_percent: 100 })
    expect outcomes([shopper("ann", cart), shopper("bob", cart)])
      == ["contact_limit", "held_out of boots"]
  })
}

// Returns Ann and Bob, who both match both campaigns.
fn bring_ann_to_the_limit_of_boots() -> List<Shopper> {
  save_campaign("boots", Campaign { ..for_carts, limits: [weekly] })
  expect outcomes([shopper("ann", cart)]) == ["boots"]
  ["ann", "bob"].map(id => shopper(id, "{cart} {visit}"))
}

test "a campaign with no room for someone in its holdout group outranks nothing" with scenarios {
  with_campaigns(() => {
    shoppers = bring_ann_to_the_limit_of_boots()
    save_campaign("boots", Campaign { ..for_carts, limits: [weekly], holdout_percent: 100 })
    (of_boots, of_news) = (trial_of("boots", shoppers), trial_of("news", shoppers))
    expect of_boots.int_at("contact_limit") == 1 and of_boots.int_at("held_out") == 1
    expect of_news.int_at("selected") == 1 and of_news.int_at("outranked") == 1
    expect outcomes(shoppers) == ["news", "held_out of boots"]
  })
}

test "the retailer's group is held out of the first campaign that has room" with scenarios {
  with_campaigns(() => {
    shoppers = bring_ann_to_the_limit_of_boots()
    save_policy(Policy { limits: [], holdout_percent: 100 })
    expect outcomes(shoppers) == ["held_out of news", "held_out of boots"]
  })
}
