import json
import sim
import tasks
import server/scenarios { Reply, anonymous, day, kill, move_clock, start }
import ../batch { Shopper }
import ../event { Event }
import ../report { Line }
import ../scenes {
  batch_of, last_contact, marketer, outcome_for, save_campaign, sender, shopper, submit, trial_of,
  with_cart, with_server,
}

with scenarios

const usual_goal = `,"goal":{"action":"purchase","within":{"days":7}}`

const boots = `{"active":true,"priority":2,"holdout_percent":0,"limits":[],`
  + `"audience":[{"action":"cart"}]`
  + usual_goal
  + `}`

fn holding_out(percent: Int) -> Text { boots.replace(`percent":0`, `percent":` + "{percent}") }

fn with_boots(body: Str, scene: fn()) {
  sim.set_max_delay(0ms)
  with_server(() => {
    save_campaign("boots", body)
    scene()
  })
}

fn results_of(id: Str = "boots") -> Reply { marketer().get("/campaigns/{id}/results") }

// How many of the group are pending, converted and not converted.
fn counts(group: Str, id: Str = "boots") -> (Int, Int, Int) {
  found = json.decode<Map<Text, Int>>(results_of(id).json_at(group))
  expect found.keys() == ["pending", "converted", "not_converted"]
  (found.values()[0], found.values()[1], found.values()[2])
}

fn all_counts() -> List<(Int, Int, Int)> {
  ["contacted", "held_out", "retailer_held_out"].map(group => counts(group))
}

const nobody: List<(Int, Int, Int)> = [(0, 0, 0), (0, 0, 0), (0, 0, 0)]

fn enrollment_of(id: Str) -> Enrollment {
  json.decode_strict<Enrollment>(sender().get("/campaigns/boots/results/{id}").body)
}

test "someone who was held out keeps their group and date when they're contacted" {
  with_boots(holding_out(100), () => {
    expect outcome_for(with_cart("ann")) == "held_out"
    ann = enrollment_of("ann")
    expect ann.group is :held_out and ann.status is :pending

    save_campaign("boots", boots)
    move_clock(day)
    expect submit([with_cart("ann"), with_cart("bob")]).int_at("selected") == 2
    enrolled_at = last_contact("bob")
    expect enrollment_of("ann") == ann and day <= enrolled_at - ann.enrolled_at < day + 1s
    expect enrollment_of("bob") == Enrollment { group: :contacted, enrolled_at, status: :pending }
    expect all_counts() == [(1, 0, 0), (1, 0, 0), (0, 0, 0)]

    expect marketer().get("/campaigns/boots/results/cy").status() == 404
    for path in ["/campaigns/boots/results", "/campaigns/boots/results/ann"] {
      expect anonymous().get(path).status() == 401
      expect sender().get(path).body == marketer().get(path).body
    }
  })
}

test "trials, retries and refused batches enroll nobody, and nor does a batch before the goal" {
  with_boots(holding_out(100).replace(usual_goal, ""), () => {
    ann = with_cart("ann")
    expect submit([ann], key: "monday").int_at("excluded.held_out") == 1
    expect results_of().status() == 404 and results_of("hats").status() == 404
    no_period = boots.replace(`,"within":{"days":7}`, "")
    expect marketer().put("/campaigns/boots", no_period).status() == 400

    save_campaign("boots", boots)
    expect all_counts() == nobody
    ann_twice = batch_of([ann, with_cart("bob")]).replace("bob", "ann")
    expect sender().post("/decisions", ann_twice).status() == 400
    expect submit([ann], key: "monday").int_at("excluded.held_out") == 1
    expect trial_of("boots", [ann]).int_at("selected") == 1
    expect all_counts() == nobody

    move_clock(day)
    expect outcome_for(ann) == "selected"
    expect enrollment_of("ann").enrolled_at == last_contact("ann")
  })
}

test "someone in both holdout groups counts in the retailer's" {
  with_boots(holding_out(100), () => {
    expect marketer().put("/policy", `{"limits":[],"holdout_percent":100}`).status() == 200
    expect outcome_for(with_cart("ann")) == "held_out"
    expect all_counts() == [(0, 0, 0), (0, 0, 0), (1, 0, 0)]
  })
}

fn put_boots(body: Str) -> Reply { marketer().put("/campaigns/boots", body) }

test "a goal is fixed once anyone is enrolled, even if the campaign is removed" {
  with_boots(boots, () => {
    (one_day, two_days) = (boots.replace(":7", ":1"), boots.replace(":7", ":2"))
    expect put_boots(one_day).status() == 200
    expect outcome_for(with_cart("ann")) == "selected"
    ann = enrollment_of("ann")

    before = marketer().get("/campaigns/boots").body
    for other in [
      two_days.replace(`"priority":2`, `"priority":3`),
      boots.replace(usual_goal, ""),
      one_day.replace("purchase", "visit"),
      one_day.replace(`"within"`, `"attributes":{"category":"hats"},"within"`),
    ] {
      refused = put_boots(other)
      expect refused.status() == 409 and refused.text_at("error") == "goal_fixed"
      expect marketer().get("/campaigns/boots").body == before
    }

    expect put_boots(boots.replace(`"days":7`, `"hours":24`)).status() == 200
    fetched = marketer().get("/campaigns/boots")
    expect fetched.int_at("goal.within.hours") == 24
    expect put_boots(fetched.body.replace("true", "false")).status() == 200

    expect marketer().delete("/campaigns/boots").status() == 204
    expect put_boots(two_days).status() == 409
    expect marketer().get("/campaigns/boots").status() == 404
    expect put_boots(one_day).status() == 201
    expect enrollment_of("ann") == ann
  })
}

fn is_goal_fixed(reply: Reply) -> Bool {
  reply.status() == 409 and reply.text_at("error") == "goal_fixed"
}

const without_goal = boots.replace(usual_goal, "")

test "a campaign that has contacted anyone can't gain a goal, even if it's removed" {
  with_boots(without_goal, () => {
    expect outcome_for(with_cart("ann")) == "selected"
    expect is_goal_fixed(put_boots(boots.replace(`"priority":2`, `"priority":3`)))
    expect marketer().get("/campaigns/boots").int_at("priority") == 2
    expect results_of().status() == 404
    expect put_boots(without_goal.replace(`"priority":2`, `"priority":3`)).status() == 200

    expect marketer().delete("/campaigns/boots").status() == 204
    kill()
    start([])
    expect is_goal_fixed(put_boots(boots))
    expect put_boots(without_goal).status() == 201
    expect marketer().put("/campaigns/boots2", boots).status() == 201
  })
}

test "a goal may come and go while shoppers are only held out or tried" {
  holds_all = holding_out(100).replace(usual_goal, "")
  with_boots(holds_all, () => {
    expect outcome_for(with_cart("ann")) == "held_out"
    expect trial_of("boots", [with_cart("ann")]).status() == 200
    for body in [holding_out(100), holds_all] { expect put_boots(body).status() == 200 }
  })
}

test "a goal that overlaps a campaign's first contact enrolls that shopper, or is refused" {
  with_server(() => {
    save_campaign("boots", without_goal)
    replies = simulate(only: [], () => {
      tasks.map_index(2, index => if index == 0 {
        put_boots(boots)
      } else {
        submit([with_cart("ann")])
      })
    })

    expect replies[1].text_at("decisions.0.campaign") == "boots"
    if replies[0].status() == 200 {
      expect enrollment_of("ann").group is :contacted
    } else {
      expect is_goal_fixed(replies[0]) and results_of().status() == 404
    }
  })
}

test "a fixed goal's attributes may come in another order" {
  with_boots(boots.replace(`"within"`, `"attributes":{"a":"1","b":"2"},"within"`), () => {
    expect outcome_for(with_cart("ann")) == "selected"
    reordered = boots.replace(`"within"`, `"attributes":{"b":"2","a":"1"},"within"`)
    expect put_boots(reordered).status() == 200
  })
}

test "a campaign that's removed with nobody enrolled has no results" {
  with_boots(boots, () => {
    expect marketer().delete("/campaigns/boots").status() == 204
    expect results_of().status() == 404
  })
}

fn buyer(id: Str, times: [Moment], category: Str = "boots") -> Shopper {
  attributes: Map<Text, Text> = Map.of_pairs([("category", category)])
  purchases = times.map(at => Event { id: "{at}", action: "purchase", at, attributes })
  Shopper { id, opted_out: false, events: with_cart(id).events + purchases }
}

test "a window leaves out its start and includes its end, and is settled once" {
  with_boots(boots, () => {
    ids: List<Text> = ["ann", "bob", "cy", "di", "ed"]
    expect submit(ids.map(id => with_cart(id))).int_at("selected") == 5
    began = enrollment_of("ann").enrolled_at
    ends = began + day * 7
    four = [
      buyer("ann", [began]),
      buyer("bob", [began + 1s, began + day]),
      buyer("cy", [ends]),
      buyer("di", [ends + 1s]),
    ]

    move_clock(day * 8)
    expect submit(four, ends - 1s).status() == 200
    expect counts("contacted") == (5, 0, 0)

    for shoppers in [copy four[..], [buyer("ann", [began + day]), with_cart("bob")]] {
      expect submit(shoppers, each(none, some(ends))).status() == 200
      expect ids.map(id => enrollment_of(id).status)
        == [:not_converted, :converted, :converted, :not_converted, :pending]
      expect counts("contacted") == (1, 2, 2)
    }
  })
}

test "a shopper is settled though they opted out, and their campaigns are gone or inactive" {
  with_boots(boots.replace("[]", `[{"contacts":1,"per":{"days":30}}]`), () => {
    news = boots
      .replace(`"priority":2`, `"priority":1`)
      .replace(`"within":{"days":7}`, `"attributes":{"category":"hats"},"within":{"days":2}`)
    save_campaign("news", news)
    for id in ["boots", "news"] {
      expect submit([with_cart("ann"), with_cart("bob")]).text_at("decisions.1.campaign") == id
      move_clock(day)
    }

    expect marketer().put("/shoppers/ann/opt-out", "").status() == 204
    expect marketer().delete("/campaigns/boots").status() == 204
    save_campaign("news", news.replace("true", "false"))
    move_clock(day * 5)
    bought_at = enrollment_of("ann").enrolled_at + day * 2
    reply = submit([buyer("ann", [bought_at], "hats"), buyer("bob", [bought_at], "boots")])
    expect reply.text_at("decisions.0.outcome") == "opted_out"
    expect reply.text_at("decisions.1.outcome") == "no_match"
    expect counts("contacted", "boots") == (0, 2, 0) and counts("contacted", "news") == (0, 1, 1)
  })
}

test "trials, retries and refused batches settle nobody" {
  with_boots(boots.replace("days", "hours"), () => {
    ann = with_cart("ann")
    first = submit([ann], key: "monday")
    move_clock(8h)
    expect submit([ann], key: "monday").body == first.body
    expect submit([ann, with_cart("bob")], key: "monday").status() == 409
    expect trial_of("boots", [ann]).status() == 200
    expect counts("contacted") == (1, 0, 0)
    expect submit([ann]).status() == 200 and counts("contacted") == (0, 0, 1)
  })
}

fn lift() -> Text { results_of().json_at("lift_per_10000") }

test "a full batch is enrolled and settled, and its lift outlasts a crash" {
  set_time_limit(120s)
  with_boots(holding_out(10), () => {
    expect marketer().put("/policy", `{"limits":[],"holdout_percent":5}`).status() == 200
    carts = List.filled_by(10_000, number => with_cart("s{number}"))
    expect trial_of("boots", carts).status() == 200
    expect all_counts() == nobody and lift() == "null"

    lines = json.decode<List<Line>>(submit(carts).json_at("decisions"))
    enrolled = all_counts()
    expect enrolled == [(8_489, 0, 0), (1_002, 0, 0), (509, 0, 0)] and lift() == "null"

    bought_at = enrollment_of("s0").enrolled_at + day
    later = List.filled_by(10_000, number => {
      one_in = if lines[number].outcome is :selected { 5 } else { 10 }
      if number % one_in == 0 { buyer("s{number}", [bought_at]) } else { carts[number] }
    })

    move_clock(day * 2)
    expect submit(later).status() == 200 and all_counts() == enrolled
    move_clock(day * 5)
    expect submit(later).status() == 200
    expect all_counts() == [(0, 1_702, 6_787), (0, 105, 897), (0, 49, 460)] and lift() == "957"

    before = results_of().body
    kill()
    start([])
    expect results_of().body == before
  })
}

test "there's no lift until both groups have someone settled" {
  with_boots(holding_out(100), () => {
    var shoppers = List.filled_by(32, number => with_cart("s{number}"))
    expect submit(shoppers).int_at("excluded.held_out") == 32
    save_campaign("boots", boots)
    move_clock(day)
    expect outcome_for(with_cart("ann")) == "selected"

    shoppers[0] = buyer("s0", [enrollment_of("s0").enrolled_at + day * 2])
    shoppers.push(with_cart("ann"))
    move_clock(day * 6)
    expect submit(shoppers).status() == 200
    expect all_counts() == [(1, 0, 0), (0, 1, 31), (0, 0, 0)] and lift() == "null"
    move_clock(day)
    expect submit(shoppers).status() == 200
    expect counts("contacted") == (0, 0, 1) and lift() == "-313"
  })
}

test "whatever fails, a shopper is enrolled once and settled once" {
  set_time_limit(120s)
  with_server(() => {
    save_campaign("boots", boots)
    is_settling = each(false, true)
    if is_settling {
      expect outcome_for(with_cart("ann")) == "selected"
      move_clock(day * 8)
    }

    _ = simulate(() => submit([with_cart("ann")], key: "monday"))
    expect submit([with_cart("ann")], key: "monday").status() == 200
    expect counts("contacted") == if is_settling { (0, 0, 1) } else { (1, 0, 0) }
  })
}

test "batches and retries that overlap count a shopper once" {
  with_server(() => {
    save_campaign("boots", holding_out(100))
    expect outcome_for(with_cart("ann")) == "held_out"
    move_clock(day * 8)
    both = [with_cart("ann"), with_cart("bob")]
    keys: List<Text> = ["a", "b", "b"]
    statuses = simulate(only: [], () => tasks.map(keys, key => submit(both, key: key).status()))

    expect statuses == [200, 200, 200] and counts("held_out") == (1, 0, 1)
  })
}

test "a clock that's set back reopens no window, and ends none early" {
  with_boots(boots, () => {
    expect outcome_for(with_cart("ann")) == "selected"
    move_clock(day * 400)
    expect submit([with_cart("ann"), with_cart("bob")]).status() == 200
    move_clock(day * -390)
    bought_at = enrollment_of("ann").enrolled_at + day
    expect submit([buyer("ann", [bought_at]), buyer("bob", [bought_at])]).status() == 200
    expect counts("contacted") == (1, 0, 1)
  })
}

test "goals change no reply to a batch or a trial" {
  var replies = List<Text>()
  shoppers = List.filled_by(20, number => shopper("s{number}", "cart@-1 purchase@{number * 20}"))
  for body in [holding_out(50).replace(usual_goal, ""), holding_out(50)] {
    with_boots(body, () => {
      // With a goal, the first batch enrolls, the second settles, and the last does neither.
      for _ in 0..3 {
        trial = trial_of("boots", shoppers)
        replies.push_unique(trial.body + submit(shoppers).body)
        move_clock(day * 8)
      }

      if body.contains(usual_goal) { expect lift() != "null" }
    })
  }

  expect replies.size == 1
}
