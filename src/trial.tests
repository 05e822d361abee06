import server/scenarios { Reply }
import ./batch { Shopper }
import ./scenes {
  batch_of, boots, left_cart, marketer, outcome_for, save_campaign, shopper, submit, with_server,
}

fn try_boots(shoppers: [Shopper]) -> Reply {
  marketer().post("/campaigns/boots/trial", batch_of(shoppers))
}

const for_callers =
  `{"active":true,"priority":99,"holdout_percent":0,"limits":[],"audience":[{"action":"call"}]}`

test "a trial counts whom each condition removes, and agrees with the decisions" with scenarios {
  with_server(() => {
    // This holds out Di, Gus and Hal.
    save_campaign("boots", boots.replace(`percent":0`, `percent":30`))
    save_campaign("callers", for_callers)
    expect outcome_for(shopper("bo")) == "selected"
    shoppers = [
      shopper("ann"),
      shopper("bo"),
      shopper("cy", "{left_cart} call@-1"),
      shopper("di"),
      shopper("gus", "{left_cart} call@-1"),
      shopper("hal", opted_out: true),
      shopper("idle", ""),
      shopper("glanced", "view/boots@-5"),
      shopper("browsed", "view/boots@-5 view/boots@-4"),
      shopper("bought", "{left_cart} purchase@-99"),
      shopper("undecided", "view/boots@-5 view/boots@-4 cart@-3"),
    ]

    expect json.decode<Trial>(try_boots(shoppers).body) == Trial {
      submitted: 11,
      opted_out: 1,
      conditions: [
        Condition { path: "audience[0]", action: "view", removed: 2 },
        Condition { path: "audience[1]", action: "cart", removed: 1 },
        Condition { path: "audience[1].then_no[0]", action: "purchase", removed: 2, waiting: 1 },
      ],
      contact_limit: 1,
      outranked: 2,
      held_out: 1,
      selected: 1,
    }

    decided = submit(shoppers).body
    expect decided.count(`"campaign":"boots"`) == 1 and decided.count(`"campaign":"callers"`) == 2
    expect decided.count(`"held_out_of":"boots"`) == 1
  })
}

test "a trial saves no contact and no opt-out" with scenarios {
  with_server(() => {
    save_campaign("boots", boots)
    expect try_boots([shopper("ann"), shopper("bo", opted_out: true)]).int_at("selected") == 1
    expect submit([shopper("ann"), shopper("bo")]).int_at("selected") == 2
  })
}

test "a campaign can be tried before it's active, and stored opt-outs count" with scenarios {
  with_server(() => {
    expect try_boots([]).status() == 404
    save_campaign("boots", boots.replace("true", "false"))
    expect marketer().put("/shoppers/bo/opt-out", "").status() == 204
    reply = try_boots([shopper("ann"), shopper("bo")])
    expect reply.int_at("selected") == 1 and reply.int_at("opted_out") == 1
  })
}
