import server/scenarios { kill, start }
import ../scenes { boots, marketer, save_campaign, sender, with_server }

const policy = `{"limits":[{"contacts":2,"per":{"days":7}}],"holdout_percent":5}`

test "campaigns and the policy outlast a crash" with scenarios {
  with_server(() => {
    expect marketer().get("/policy").body == `{"limits":[],"holdout_percent":0}`
    expect marketer().put("/policy", policy).status() == 200
    saved = marketer().put("/campaigns/boots", boots)
    expect saved.status() == 201
    expect saved.int_at("audience.1.then_no.0.within.days") == 3

    kill()
    start([])
    expect sender().get("/campaigns/boots").body == saved.body
    expect sender().get("/policy").body == policy
  })
}

test "a campaign can be replaced and removed" with scenarios {
  with_server(() => {
    save_campaign("boots", boots)
    expect marketer().put("/campaigns/boots", boots.replace(":10,", ":20,")).status() == 200
    expect marketer().get("/campaigns").int_at("campaigns.0.priority") == 20
    expect marketer().delete("/campaigns/boots").status() == 204
    expect marketer().delete("/campaigns/boots").status() == 404
    expect marketer().get("/campaigns/boots").status() == 404
    expect marketer().get("/campaigns").int_at("campaigns.size") == 0
  })
}

test "campaigns come in pages" with scenarios {
  with_server(() => {
    for number in 0..=100 { save_campaign(number.zero_pad(3), boots) }
    first = sender().get("/campaigns")
    last = sender().get("/campaigns?from={first.text_at("next")}")
    expect first.text_at("campaigns.99.id") == "099"
    expect last.text_at("campaigns.0.id") == "100" and last.json_at("next") == "null"
  })
}

test "only a marketer changes campaigns and the policy" with scenarios {
  with_server(() => {
    save_campaign("boots", boots)
    expect sender().put("/campaigns/boots", boots).status() == 403
    expect sender().delete("/campaigns/boots").status() == 403
    expect sender().put("/policy", policy).status() == 403
  })
}

// The field that's blamed when the boots campaign is sent with this mistake.
fn blamed(right: Str, wrong: Str) -> Text {
  reply = marketer().put("/campaigns/boots", boots.replace(right, wrong))
  expect reply.status() == 400
  reply.text_at("field")
}

test "a mistake in a campaign is refused by name" with scenarios {
  with_server(() => {
    expect blamed(`"times":2`, `"times":0`) == "audience[0].times"
    expect blamed("then_no", "then_not") == "audience[1].then_not"
    expect blamed(`,"within":{"days":3}`, "") == "audience[1].then_no[0].within"
    expect blamed(`"days":7`, `"days":-7`) == "limits[0].per.days"
    expect blamed(`"holdout_percent":0`, `"holdout_percent":101`) == "holdout_percent"
    expect blamed(`"holdout_percent":0,`, "") == "holdout_percent"
  })
}

test "a fetched campaign can be put back, but only under its own id" with scenarios {
  with_server(() => {
    save_campaign("boots", boots)
    edited = marketer().get("/campaigns/boots").body.replace(`"priority":10`, `"priority":7`)
    expect marketer().put("/campaigns/boots", edited).status() == 200
    fetched = marketer().get("/campaigns/boots")
    expect fetched.int_at("priority") == 7 and fetched.body == edited

    refused = marketer().put("/campaigns/Boots", edited)
    expect refused.status() == 400 and refused.text_at("field") == "id"
    expect marketer().get("/campaigns/Boots").status() == 404
  })
}

test "a new campaign may have its id too, however the path escapes it" with scenarios {
  with_server(() => {
    body = boots.replace(`"active"`, `"id":"a+b@c","active"`)
    expect marketer().put("/campaigns/{each("a+b@c", "a%2Bb%40c")}", body).status() == 201
  })
}

test "any other id or unknown field is refused, and changes nothing" with scenarios {
  with_server(() => {
    save_campaign("boots", boots)
    before = marketer().get("/campaigns").body
    for id in [`"hats"`, `"Boots"`, `"boots "`, `""`, "null", "7"] {
      expect blamed(`"priority":10`, `"priority":7,"id":` + id) == "id"
    }

    expect blamed(`"priority":10`, `"priority":7,"id":"boots","name":"Boots"`) == "name"
    expect blamed(`"priority":10`, `"priority":7,"campaign":{}`) == "campaign"
    expect marketer().get("/campaigns").body == before
  })
}

test "a goal is shown for as long as the campaign has one" with scenarios {
  with_server(() => {
    goal = `{"action":"purchase","attributes":{"category":"hats"},"within":{"days":7}}`
    save_campaign("boots", boots.replace(`"active"`, `"goal":` + goal + `,"active"`))
    expect sender().get("/campaigns/boots").json_at("goal") == goal
    expect sender().get("/campaigns").json_at("campaigns.0.goal") == goal

    save_campaign("boots", boots)
    expect not sender().get("/campaigns/boots").contains("goal")
  })
}

fn blamed_in_goal(goal: Str) -> Text { blamed(`"active"`, `"goal":` + goal + `,"active"`) }

test "a goal is checked like a wait" with scenarios {
  with_server(() => {
    expect blamed_in_goal(`{"action":"purchase"}`) == "goal.within"
    expect blamed_in_goal(`{"action":"","within":{"days":7}}`) == "goal.action"
    expect blamed_in_goal(`{"action":"purchase","within":{"days":0}}`) == "goal.within.days"
    expect blamed_in_goal(`{"action":"purchase","within":{"days":7},"times":2}`) == "goal.times"
    expect blamed_in_goal("null") == "goal"
  })
}
