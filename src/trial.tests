import server/scenarios
import ./audience { Wait }
import ./batch { Shopper }
import ./campaign { Campaign }
import ./samples { boots, for_carts, no_purchase }
import ./scenes {
  january, january_shopper, marketer, left_cart, outcome_for, save_campaign, shopper, submit,
  trial_of, with_boots, with_server,
}

const for_callers = Campaign { ..for_carts, priority: 99, audience: [Step { action: "call" }] }

test "a trial counts whom each condition removes, and agrees with the decisions" with scenarios {
  with_server(() => {
    // This holds out Di, Gus and Hal.
    save_campaign("boots", Campaign { ..boots, holdout_percent: 30 })
    save_campaign("callers", for_callers)
    expect outcome_for(shopper("bo")) == "selected"
    shoppers = [
      shopper("ann"),
      shopper("bo"),
      shopper("cy", "{left_cart} call@-1"),
      shopper("di"),
      shopper("gus", "{left_cart} call@-1"),
      shopper("hal", opted_out: true),
      shopper("idle", ""),
      shopper("glanced", "view/boots@-5"),
      shopper("browsed", "view/boots@-5 view/boots@-4"),
      shopper("bought", "{left_cart} purchase@-99"),
      shopper("undecided", "view/boots@-5 view/boots@-4 cart@-3"),
    ]

    expect json.decode<Trial>(trial_of("boots", shoppers).body) == Trial {
      submitted: 11,
      opted_out: 1,
      conditions: [
        Condition { path: "audience[0]", action: "view", removed: 2 },
        Condition { path: "audience[1]", action: "cart", removed: 1 },
        Condition { path: "audience[1].then_no[0]", action: "purchase", removed: 2, waiting: 1 },
      ],
      contact_limit: 1,
      outranked: 2,
      held_out: 1,
      selected: 1,
    }

    decided = submit(shoppers).body
    expect decided.count(`"campaign":"boots"`) == 1 and decided.count(`"campaign":"callers"`) == 2
    expect decided.count(`"held_out_of":"boots"`) == 1
  })
}

test "a trial saves no contact and no opt-out" with scenarios {
  with_boots(() => {
    expect trial_of("boots", [shopper("ann"), shopper("bo", opted_out: true)]).int_at("selected")
      == 1
    expect submit([shopper("ann"), shopper("bo")]).int_at("selected") == 2
  })
}

test "a campaign can be tried before it's active, and stored opt-outs count" with scenarios {
  with_server(() => {
    expect trial_of("boots", []).status() == 404
    save_campaign("boots", Campaign { ..boots, active: false })
    expect marketer().put("/shoppers/bo/opt-out", "").status() == 204
    reply = trial_of("boots", [shopper("ann"), shopper("bo")])
    expect reply.int_at("selected") == 1 and reply.int_at("opted_out") == 1
  })
}

fn save_waits(waits: List<Wait>) {
  audience = [Step { action: "cart", then_no: waits }]
  save_campaign("boots", Campaign { ..for_carts, audience })
}

// A batch's outcomes, and each wait's `removed` and `waiting` in a trial.
fn stopped_by_waits(shoppers: [Shopper], as_of: Moment) -> (List<Text>, List<(Int, Int)>) {
  trial = json.decode<Trial>(trial_of("boots", shoppers, as_of).body)
  decided = submit(shoppers, as_of)
  (
    List.filled_by(shoppers.size, index => decided.text_at("decisions.{index}.outcome")),
    trial.conditions[1..].map(wait => (wait.removed, wait.waiting)),
  )
}

const no_visit = Wait { action: "store_visit", within: :days(3) }

test "a shopper is waiting only if all of a step's waits are unbroken, in either order"
    with scenarios {
  with_server(() => {
    shoppers = [
      january_shopper("ann", "cart@-30 purchase@-29 cart@1"),
      january_shopper("bob", "cart@0 purchase@1"),
    ]

    is_visit_first = each(true, false)
    save_waits(if is_visit_first { [no_visit, no_purchase] } else { [no_purchase, no_visit] })
    (outcomes, counts) = stopped_by_waits(shoppers, january(2))
    expect outcomes == ["waiting", "no_match"]
    expect counts == if is_visit_first { [(1, 1), (1, 0)] } else { [(2, 1), (0, 0)] }
    expect stopped_by_waits(shoppers, january(4)).0 == ["selected", "no_match"]
  })
}

test "a trial counts a shopper under the first wait that's running, or that breaks every choice"
    with scenarios {
  with_server(() => {
    save_waits([Wait { ..no_visit, within: :days(1) }, no_purchase])
    shoppers = [
      january_shopper("cy", "cart@0"),
      january_shopper("di", "cart@2"),
      january_shopper("ed", "cart@-30 store_visit@-29 cart@-11 purchase@-10"),
    ]

    (outcomes, counts) = stopped_by_waits(shoppers, january(2))
    expect outcomes == ["waiting", "waiting", "no_match"] and counts == [(1, 1), (2, 1)]
  })
}
