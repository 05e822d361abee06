import json
import sim
import time
import server/scenarios { Reply, anonymous, day, move_clock }
import ../batch { Shopper }
import ../scenes {
  batch_of, marketer, outcome_for, save_campaign, sender, shopper, submit, with_server,
}

with scenarios

const usual_goal = `,"goal":{"action":"purchase","within":{"days":7}}`

const boots = `{"active":true,"priority":2,"holdout_percent":0,"limits":[],`
  + `"audience":[{"action":"cart"}]`
  + usual_goal
  + `}`

fn holding_out(percent: Int) -> Text { boots.replace(`percent":0`, `percent":` + "{percent}") }

fn with_boots(body: Str, scene: fn()) {
  sim.set_max_delay(0ms)
  with_server(() => {
    save_campaign("boots", body)
    scene()
  })
}

fn with_cart(id: Str) -> Shopper { shopper(id, "cart@-1") }

fn results_of(id: Str = "boots") -> Reply { marketer().get("/campaigns/{id}/results") }

// How many of the group are pending, converted and not converted.
fn counts(group: Str, id: Str = "boots") -> (Int, Int, Int) {
  found = json.decode<Map<Text, Int>>(results_of(id).json_at(group))
  expect found.keys() == ["pending", "converted", "not_converted"]
  (found.values()[0], found.values()[1], found.values()[2])
}

fn all_counts() -> List<(Int, Int, Int)> {
  ["contacted", "held_out", "retailer_held_out"].map(group => counts(group))
}

const nobody: List<(Int, Int, Int)> = [(0, 0, 0), (0, 0, 0), (0, 0, 0)]

fn enrollment_of(id: Str) -> Enrollment {
  json.decode_strict<Enrollment>(sender().get("/campaigns/boots/results/{id}").body)
}

fn last_contact(id: Str) -> Moment {
  time.parse(sender().get("/shoppers/{id}").text_at("contacts.0.at")) else panic("that's a time")
}

test "someone who was held out keeps their group and date when they're contacted" {
  with_boots(holding_out(100), () => {
    expect outcome_for(with_cart("ann")) == "held_out"
    ann = enrollment_of("ann")
    expect ann.group is :held_out and ann.status is :pending

    save_campaign("boots", boots)
    move_clock(day)
    expect submit([with_cart("ann"), with_cart("bob")]).int_at("selected") == 2
    enrolled_at = last_contact("bob")
    expect enrollment_of("ann") == ann and day <= enrolled_at - ann.enrolled_at < day + 1s
    expect enrollment_of("bob") == Enrollment { group: :contacted, enrolled_at, status: :pending }
    expect all_counts() == [(1, 0, 0), (1, 0, 0), (0, 0, 0)]

    expect marketer().get("/campaigns/boots/results/cy").status() == 404
    for path in ["/campaigns/boots/results", "/campaigns/boots/results/ann"] {
      expect anonymous().get(path).status() == 401
      expect sender().get(path).body == marketer().get(path).body
    }
  })
}

test "contacts from before the goal, trials, retries and refused batches enroll nobody" {
  with_boots(boots.replace(usual_goal, ""), () => {
    ann = with_cart("ann")
    mailer = sender().with_header("idempotency-key", "monday")
    expect mailer.post("/decisions", batch_of([ann])).int_at("selected") == 1
    expect results_of().status() == 404 and results_of("hats").status() == 404
    no_period = boots.replace(`,"within":{"days":7}`, "")
    expect marketer().put("/campaigns/boots", no_period).status() == 400

    save_campaign("boots", boots)
    expect all_counts() == nobody
    ann_twice = batch_of([ann, with_cart("bob")]).replace("bob", "ann")
    expect sender().post("/decisions", ann_twice).status() == 400
    expect mailer.post("/decisions", batch_of([ann])).int_at("selected") == 1
    expect marketer().post("/campaigns/boots/trial", batch_of([ann])).int_at("selected") == 1
    expect all_counts() == nobody

    move_clock(day)
    expect outcome_for(ann) == "selected"
    expect enrollment_of("ann").enrolled_at == last_contact("ann")
  })
}

test "someone in both holdout groups counts in the retailer's" {
  with_boots(holding_out(100), () => {
    expect marketer().put("/policy", `{"limits":[],"holdout_percent":100}`).status() == 200
    expect outcome_for(with_cart("ann")) == "held_out"
    expect all_counts() == [(0, 0, 0), (0, 0, 0), (1, 0, 0)]
  })
}

fn put_boots(body: Str) -> Reply { marketer().put("/campaigns/boots", body) }

test "a goal is fixed once anyone is enrolled, even if the campaign is removed" {
  with_boots(boots, () => {
    (one_day, two_days) = (boots.replace(":7", ":1"), boots.replace(":7", ":2"))
    expect put_boots(one_day).status() == 200
    expect outcome_for(with_cart("ann")) == "selected"
    ann = enrollment_of("ann")

    before = marketer().get("/campaigns/boots").body
    for other in [
      two_days.replace(`"priority":2`, `"priority":3`),
      boots.replace(usual_goal, ""),
      one_day.replace("purchase", "visit"),
      one_day.replace(`"within"`, `"attributes":{"category":"hats"},"within"`),
    ] {
      refused = put_boots(other)
      expect refused.status() == 409 and refused.text_at("error") == "goal_fixed"
      expect marketer().get("/campaigns/boots").body == before
    }

    expect put_boots(boots.replace(`"days":7`, `"hours":24`)).status() == 200
    fetched = marketer().get("/campaigns/boots")
    expect fetched.int_at("goal.within.hours") == 24
    expect put_boots(fetched.body.replace("true", "false")).status() == 200

    expect marketer().delete("/campaigns/boots").status() == 204
    expect put_boots(two_days).status() == 409
    expect marketer().get("/campaigns/boots").status() == 404
    expect put_boots(one_day).status() == 201
    expect enrollment_of("ann") == ann
  })
}

test "a fixed goal's attributes may come in another order" {
  with_boots(boots.replace(`"within"`, `"attributes":{"a":"1","b":"2"},"within"`), () => {
    expect outcome_for(with_cart("ann")) == "selected"
    reordered = boots.replace(`"within"`, `"attributes":{"b":"2","a":"1"},"within"`)
    expect put_boots(reordered).status() == 200
  })
}

test "a campaign that's removed with nobody enrolled has no results" {
  with_boots(boots, () => {
    expect marketer().delete("/campaigns/boots").status() == 204
    expect results_of().status() == 404
  })
}
