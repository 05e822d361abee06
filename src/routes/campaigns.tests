import server/scenarios { kill, start }
import ../samples { boots, purchase }
import ../scenes { marketer, put_campaign, save_campaign, sender, with_boots, with_server }

const policy = `{"limits":[{"contacts":2,"per":{"days":7}}],"holdout_percent":5}`

// The sample campaign as a marketer would write it, without the fields that have defaults.
const boots_json = `{"active":true,"priority":10,"holdout_percent":0,`
  + `"limits":[{"contacts":1,"per":{"days":7}}],"audience":[`
  + `{"action":"view","attributes":{"category":"boots"},"times":2},`
  + `{"action":"cart","then_no":[{"action":"purchase","within":{"days":3}}]}]}`

expect json.decode_strict<Campaign>(boots_json) == boots

// Gives a field such as "audience.0.times" this JSON, or leaves it out if that's none. It's for the
// bodies that a Campaign can't express.
fn with_field(body: Str, field: Str, value: Str?) -> Text {
  var tree = json.decode<json.Tree>(body)
  path = field.split('.').list()
  match value {
    some(given) => expect tree.put_at(path, json.decode<json.Tree>(given))
    none => expect tree.remove_at(path) is not none
  }

  tree.json()
}

test "campaigns and the policy outlast a crash" with scenarios {
  with_server(() => {
    expect marketer().get("/policy").body == `{"limits":[],"holdout_percent":0}`
    expect marketer().put("/policy", policy).status() == 200
    saved = marketer().put("/campaigns/boots", boots_json)
    expect saved.status() == 201
    expect saved.int_at("audience.1.then_no.0.within.days") == 3

    kill()
    start([])
    expect sender().get("/campaigns/boots").body == saved.body
    expect sender().get("/policy").body == policy
  })
}

test "a campaign can be replaced and removed" with scenarios {
  with_boots(() => {
    expect put_campaign("boots", Campaign { ..boots, priority: 20 }).status() == 200
    expect marketer().get("/campaigns").int_at("campaigns.0.priority") == 20
    expect marketer().delete("/campaigns/boots").status() == 204
    expect marketer().delete("/campaigns/boots").status() == 404
    expect marketer().get("/campaigns/boots").status() == 404
    expect marketer().get("/campaigns").int_at("campaigns.size") == 0
  })
}

test "campaigns come in pages" with scenarios {
  with_server(() => {
    for number in 0..=100 { save_campaign(number.zero_pad(3), boots) }
    first = sender().get("/campaigns")
    last = sender().get("/campaigns?from={first.text_at("next")}")
    expect first.text_at("campaigns.99.id") == "099"
    expect last.text_at("campaigns.0.id") == "100" and last.json_at("next") == "null"
  })
}

test "only a marketer changes campaigns and the policy" with scenarios {
  with_boots(() => {
    expect sender().put("/campaigns/boots", boots_json).status() == 403
    expect sender().delete("/campaigns/boots").status() == 403
    expect sender().put("/policy", policy).status() == 403
  })
}

// The field that's blamed when the boots campaign is sent with this mistake.
fn blamed(field: Str, value: Str?, body: Str = boots_json) -> Text {
  reply = marketer().put("/campaigns/boots", with_field(body, field, value))
  expect reply.status() == 400
  reply.text_at("field")
}

test "a mistake in a campaign is refused by name" with scenarios {
  with_server(() => {
    expect blamed("audience.0.times", "0") == "audience[0].times"
    expect blamed("audience.1.then_not", "[]") == "audience[1].then_not"
    expect blamed("audience.1.then_no.0.within", none) == "audience[1].then_no[0].within"
    expect blamed("limits.0.per.days", "-7") == "limits[0].per.days"
    expect blamed("holdout_percent", "101") == "holdout_percent"
    expect blamed("holdout_percent", none) == "holdout_percent"
  })
}

test "a fetched campaign can be put back, but only under its own id" with scenarios {
  with_boots(() => {
    edited = with_field(marketer().get("/campaigns/boots").body, "priority", "7")
    expect marketer().put("/campaigns/boots", edited).status() == 200
    fetched = marketer().get("/campaigns/boots")
    expect fetched.int_at("priority") == 7 and fetched.body == edited

    refused = marketer().put("/campaigns/Boots", edited)
    expect refused.status() == 400 and refused.text_at("field") == "id"
    expect marketer().get("/campaigns/Boots").status() == 404
  })
}

test "a new campaign may have its id too, however the path escapes it" with scenarios {
  with_server(() => {
    body = with_field(boots_json, "id", `"a+b@c"`)
    expect marketer().put("/campaigns/{each("a+b@c", "a%2Bb%40c")}", body).status() == 201
  })
}

test "any other id or unknown field is refused, and changes nothing" with scenarios {
  with_boots(() => {
    before = marketer().get("/campaigns").body
    edited = with_field(boots_json, "priority", "7")
    for id in [`"hats"`, `"Boots"`, `"boots "`, `""`, "null", "7"] {
      expect blamed("id", id, edited) == "id"
    }

    expect blamed("name", `"Boots"`, with_field(edited, "id", `"boots"`)) == "name"
    expect blamed("campaign", `{}`, edited) == "campaign"
    expect marketer().get("/campaigns").body == before
  })
}

test "a goal is shown for as long as the campaign has one" with scenarios {
  with_server(() => {
    goal = `{"action":"purchase","attributes":{"category":"hats"},"within":{"days":7}}`
    expect marketer().put("/campaigns/boots", with_field(boots_json, "goal", goal)).status() == 201
    expect sender().get("/campaigns/boots").json_at("goal") == goal
    expect sender().get("/campaigns").json_at("campaigns.0.goal") == goal

    save_campaign("boots", boots)
    expect not sender().get("/campaigns/boots").contains("goal")
  })
}

test "a goal is checked like a wait" with scenarios {
  with_server(() => {
    plainest = with_field(boots_json, "goal", `{"action":"purchase","within":{"days":7}}`)
    expect marketer().put("/campaigns/boots", plainest).json_at("goal") == json.encode(purchase)

    expect blamed("goal", `{"action":"purchase"}`) == "goal.within"
    expect blamed("goal", `{"action":"","within":{"days":7}}`) == "goal.action"
    expect blamed("goal", `{"action":"purchase","within":{"days":0}}`) == "goal.within.days"
    expect blamed("goal", `{"action":"purchase","within":{"days":7},"times":2}`) == "goal.times"
    expect blamed("goal", "null") == "goal"
  })
}
