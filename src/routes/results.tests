import json
import sim
import tasks
import server/scenarios { Reply, anonymous, day, kill, move_clock, start }
import ../batch { Shopper }
import ../campaign { Campaign, Policy }
import ../event { Attributes, Event }
import ../goal { Goal }
import ../holdout { Percent }
import ../limits { Limit }
import ../report { Line }
import ../samples { for_carts, purchase }
import ../scenes {
  batch_of, last_contact, marketer, outcome_for, put_campaign, save_campaign, save_policy, sender,
  shopper, submit, trial_of, with_boots, with_cart,
}

with scenarios

fn holding_out(percent: Percent) -> Campaign { Campaign { ..for_carts, holdout_percent: percent } }

// Nothing is delayed in these scenes, so that a window's ends can be met exactly.
fn with_goal(goal: Goal?, campaign: Campaign, scene: fn()) {
  sim.set_max_delay(0ms)
  with_boots(campaign, goal, scene)
}

fn results_of(id: Str = "boots") -> Reply { marketer().get("/campaigns/{id}/results") }

// How many of the group are pending, converted and not converted.
fn counts(group: Str, id: Str = "boots") -> (Int, Int, Int) {
  found = json.decode<Map<Text, Int>>(results_of(id).json_at(group))
  expect found.keys() == ["pending", "converted", "not_converted"]
  (found.values()[0], found.values()[1], found.values()[2])
}

fn all_counts() -> List<(Int, Int, Int)> {
  ["contacted", "held_out", "retailer_held_out"].map(group => counts(group))
}

const nobody: List<(Int, Int, Int)> = [(0, 0, 0), (0, 0, 0), (0, 0, 0)]

fn enrollment_of(id: Str) -> Enrollment {
  json.decode_strict<Enrollment>(sender().get("/campaigns/boots/results/{id}").body)
}

test "someone who was held out keeps their group and date when they're contacted" {
  with_goal(purchase, holding_out(100), () => {
    expect outcome_for(with_cart("ann")) == "held_out"
    ann = enrollment_of("ann")
    expect ann.group is :held_out and ann.status is :pending

    save_campaign("boots", for_carts, purchase)
    move_clock(day)
    expect submit([with_cart("ann"), with_cart("bob")]).int_at("selected") == 2
    enrolled_at = last_contact("bob")
    expect enrollment_of("ann") == ann and day <= enrolled_at - ann.enrolled_at < day + 1s
    expect enrollment_of("bob") == Enrollment { group: :contacted, enrolled_at, status: :pending }
    expect all_counts() == [(1, 0, 0), (1, 0, 0), (0, 0, 0)]

    expect marketer().get("/campaigns/boots/results/cy").status() == 404
    for path in ["/campaigns/boots/results", "/campaigns/boots/results/ann"] {
      expect anonymous().get(path).status() == 401
      expect sender().get(path).body == marketer().get(path).body
    }
  })
}

test "trials, retries and refused batches enroll nobody, and nor does a batch before the goal" {
  with_goal(none, holding_out(100), () => {
    ann = with_cart("ann")
    expect submit([ann], key: "monday").int_at("excluded.held_out") == 1
    expect results_of().status() == 404 and results_of("hats").status() == 404
    no_period = `{"active":true,"priority":1,"holdout_percent":0,"limits":[],`
      + `"audience":[{"action":"cart"}],"goal":{"action":"purchase"}}`
    expect marketer().put("/campaigns/boots", no_period).status() == 400

    save_campaign("boots", for_carts, purchase)
    expect all_counts() == nobody
    ann_twice = batch_of([ann, with_cart("bob")]).replace("bob", "ann")
    expect sender().post("/decisions", ann_twice).status() == 400
    expect submit([ann], key: "monday").int_at("excluded.held_out") == 1
    expect trial_of("boots", [ann]).int_at("selected") == 1
    expect all_counts() == nobody

    move_clock(day)
    expect outcome_for(ann) == "selected"
    expect enrollment_of("ann").enrolled_at == last_contact("ann")
  })
}

test "someone in both holdout groups counts in the retailer's" {
  with_goal(purchase, holding_out(100), () => {
    save_policy(Policy { limits: [], holdout_percent: 100 })
    expect outcome_for(with_cart("ann")) == "held_out"
    expect all_counts() == [(0, 0, 0), (0, 0, 0), (1, 0, 0)]
  })
}

const promoted = Campaign { ..for_carts, priority: 3 }
const hats: Attributes = Map.of_pairs([("category", "hats")])

test "a goal is fixed once anyone is enrolled, even if the campaign is removed" {
  with_goal(purchase, for_carts, () => {
    one_day = Goal { ..purchase, within: :days(1) }
    two_days = Goal { ..purchase, within: :days(2) }
    expect put_campaign("boots", for_carts, one_day).status() == 200
    expect outcome_for(with_cart("ann")) == "selected"
    ann = enrollment_of("ann")

    before = marketer().get("/campaigns/boots").body
    others: List<(Campaign, Goal?)> = [
      (promoted, two_days),
      (for_carts, none),
      (for_carts, Goal { ..one_day, action: "visit" }),
      (for_carts, Goal { ..one_day, attributes: hats }),
    ]

    for (campaign, goal) in others {
      expect is_goal_fixed(put_campaign("boots", campaign, goal))
      expect marketer().get("/campaigns/boots").body == before
    }

    expect put_campaign("boots", for_carts, Goal { ..purchase, within: :hours(24) }).status() == 200
    fetched = marketer().get("/campaigns/boots")
    expect fetched.int_at("goal.within.hours") == 24
    var paused = json.decode<json.Tree>(fetched.body)
    expect paused.put("active", :bool(false))
    expect marketer().put("/campaigns/boots", paused.json()).status() == 200

    expect marketer().delete("/campaigns/boots").status() == 204
    expect put_campaign("boots", for_carts, two_days).status() == 409
    expect marketer().get("/campaigns/boots").status() == 404
    expect put_campaign("boots", for_carts, one_day).status() == 201
    expect enrollment_of("ann") == ann
  })
}

fn is_goal_fixed(reply: Reply) -> Bool {
  reply.status() == 409 and reply.text_at("error") == "goal_fixed"
}

test "a campaign that has contacted anyone can't gain a goal, even if it's removed" {
  with_goal(none, for_carts, () => {
    expect outcome_for(with_cart("ann")) == "selected"
    expect is_goal_fixed(put_campaign("boots", promoted, purchase))
    expect marketer().get("/campaigns/boots").int_at("priority") == for_carts.priority
    expect results_of().status() == 404
    expect put_campaign("boots", promoted).status() == 200

    expect marketer().delete("/campaigns/boots").status() == 204
    kill()
    start([])
    expect is_goal_fixed(put_campaign("boots", for_carts, purchase))
    expect put_campaign("boots", for_carts).status() == 201
    expect put_campaign("boots2", for_carts, purchase).status() == 201
  })
}

test "a goal may come and go while shoppers are only held out or tried" {
  with_goal(none, holding_out(100), () => {
    expect outcome_for(with_cart("ann")) == "held_out"
    expect trial_of("boots", [with_cart("ann")]).status() == 200
    for goal in [some(purchase), none] {
      expect put_campaign("boots", holding_out(100), goal).status() == 200
    }
  })
}

test "a goal that overlaps a campaign's first contact enrolls that shopper, or is refused" {
  with_boots(for_carts, () => {
    replies = simulate(only: [], () => {
      tasks.map_index(2, index => if index == 0 {
        put_campaign("boots", for_carts, purchase)
      } else {
        submit([with_cart("ann")])
      })
    })

    expect replies[1].text_at("decisions.0.campaign") == "boots"
    if replies[0].status() == 200 {
      expect enrollment_of("ann").group is :contacted
    } else {
      expect is_goal_fixed(replies[0]) and results_of().status() == 404
    }
  })
}

test "a fixed goal's attributes may come in another order" {
  goal = Goal { ..purchase, attributes: Map.of_pairs([("a", "1"), ("b", "2")]) }
  with_goal(goal, for_carts, () => {
    expect outcome_for(with_cart("ann")) == "selected"
    reordered = Goal { ..purchase, attributes: Map.of_pairs([("b", "2"), ("a", "1")]) }
    expect put_campaign("boots", for_carts, reordered).status() == 200
  })
}

test "a campaign that's removed with nobody enrolled has no results" {
  with_goal(purchase, for_carts, () => {
    expect marketer().delete("/campaigns/boots").status() == 204
    expect results_of().status() == 404
  })
}

fn buyer(id: Str, times: [Moment], category: Str = "boots") -> Shopper {
  attributes: Map<Text, Text> = Map.of_pairs([("category", category)])
  purchases = times.map(at => Event { id: "{at}", action: "purchase", at, attributes })
  Shopper { id, opted_out: false, events: with_cart(id).events + purchases }
}

test "a window leaves out its start and includes its end, and is settled once" {
  with_goal(purchase, for_carts, () => {
    ids: List<Text> = ["ann", "bob", "cy", "di", "ed"]
    expect submit(ids.map(id => with_cart(id))).int_at("selected") == 5
    began = enrollment_of("ann").enrolled_at
    ends = began + day * 7
    four = [
      buyer("ann", [began]),
      buyer("bob", [began + 1s, began + day]),
      buyer("cy", [ends]),
      buyer("di", [ends + 1s]),
    ]

    move_clock(day * 8)
    expect submit(four, ends - 1s).status() == 200
    expect counts("contacted") == (5, 0, 0)

    for shoppers in [copy four[..], [buyer("ann", [began + day]), with_cart("bob")]] {
      expect submit(shoppers, each(none, some(ends))).status() == 200
      expect ids.map(id => enrollment_of(id).status)
        == [:not_converted, :converted, :converted, :not_converted, :pending]
      expect counts("contacted") == (1, 2, 2)
    }
  })
}

test "a shopper is settled though they opted out, and their campaigns are gone or inactive" {
  monthly = Campaign { ..for_carts, priority: 2, limits: [Limit { contacts: 1, per: :days(30) }] }
  with_goal(purchase, monthly, () => {
    buys_hats = Goal { ..purchase, attributes: hats, within: :days(2) }
    save_campaign("news", for_carts, buys_hats)
    for id in ["boots", "news"] {
      expect submit([with_cart("ann"), with_cart("bob")]).text_at("decisions.1.campaign") == id
      move_clock(day)
    }

    expect marketer().put("/shoppers/ann/opt-out", "").status() == 204
    expect marketer().delete("/campaigns/boots").status() == 204
    save_campaign("news", Campaign { ..for_carts, active: false }, buys_hats)
    move_clock(day * 5)
    bought_at = enrollment_of("ann").enrolled_at + day * 2
    reply = submit([buyer("ann", [bought_at], "hats"), buyer("bob", [bought_at], "boots")])
    expect reply.text_at("decisions.0.outcome") == "opted_out"
    expect reply.text_at("decisions.1.outcome") == "no_match"
    expect counts("contacted", "boots") == (0, 2, 0) and counts("contacted", "news") == (0, 1, 1)
  })
}

test "trials, retries and refused batches settle nobody" {
  with_goal(Goal { ..purchase, within: :hours(7) }, for_carts, () => {
    ann = with_cart("ann")
    first = submit([ann], key: "monday")
    move_clock(8h)
    expect submit([ann], key: "monday").body == first.body
    expect submit([ann, with_cart("bob")], key: "monday").status() == 409
    expect trial_of("boots", [ann]).status() == 200
    expect counts("contacted") == (1, 0, 0)
    expect submit([ann]).status() == 200 and counts("contacted") == (0, 0, 1)
  })
}

fn lift() -> Text { results_of().json_at("lift_per_10000") }

test "a full batch is enrolled and settled, and its lift outlasts a crash" {
  set_time_limit(120s)
  with_goal(purchase, holding_out(10), () => {
    save_policy(Policy { limits: [], holdout_percent: 5 })
    carts = List.filled_by(10_000, number => with_cart("s{number}"))
    expect trial_of("boots", carts).status() == 200
    expect all_counts() == nobody and lift() == "null"

    lines = json.decode<List<Line>>(submit(carts).json_at("decisions"))
    enrolled = all_counts()
    expect enrolled == [(8_489, 0, 0), (1_002, 0, 0), (509, 0, 0)] and lift() == "null"

    bought_at = enrollment_of("s0").enrolled_at + day
    later = List.filled_by(10_000, number => {
      one_in = if lines[number].outcome is :selected { 5 } else { 10 }
      if number % one_in == 0 { buyer("s{number}", [bought_at]) } else { carts[number] }
    })

    move_clock(day * 2)
    expect submit(later).status() == 200 and all_counts() == enrolled
    move_clock(day * 5)
    expect submit(later).status() == 200
    expect all_counts() == [(0, 1_702, 6_787), (0, 105, 897), (0, 49, 460)] and lift() == "957"

    before = results_of().body
    kill()
    start([])
    expect results_of().body == before
  })
}

test "there's no lift until both groups have someone settled" {
  with_goal(purchase, holding_out(100), () => {
    var shoppers = List.filled_by(32, number => with_cart("s{number}"))
    expect submit(shoppers).int_at("excluded.held_out") == 32
    save_campaign("boots", for_carts, purchase)
    move_clock(day)
    expect outcome_for(with_cart("ann")) == "selected"

    shoppers[0] = buyer("s0", [enrollment_of("s0").enrolled_at + day * 2])
    shoppers.push(with_cart("ann"))
    move_clock(day * 6)
    expect submit(shoppers).status() == 200
    expect all_counts() == [(1, 0, 0), (0, 1, 31), (0, 0, 0)] and lift() == "null"
    move_clock(day)
    expect submit(shoppers).status() == 200
    expect counts("contacted") == (0, 0, 1) and lift() == "-313"
  })
}

test "whatever fails, a shopper is enrolled once and settled once" {
  set_time_limit(120s)
  with_boots(for_carts, purchase, () => {
    is_settling = each(false, true)
    if is_settling {
      expect outcome_for(with_cart("ann")) == "selected"
      move_clock(day * 8)
    }

    _ = simulate(() => submit([with_cart("ann")], key: "monday"))
    expect submit([with_cart("ann")], key: "monday").status() == 200
    expect counts("contacted") == if is_settling { (0, 0, 1) } else { (1, 0, 0) }
  })
}

test "batches and retries that overlap count a shopper once" {
  with_boots(holding_out(100), purchase, () => {
    expect outcome_for(with_cart("ann")) == "held_out"
    move_clock(day * 8)
    both = [with_cart("ann"), with_cart("bob")]
    keys: List<Text> = ["a", "b", "b"]
    statuses = simulate(only: [], () => tasks.map(keys, key => submit(both, key: key).status()))

    expect statuses == [200, 200, 200] and counts("held_out") == (1, 0, 1)
  })
}

test "a clock that's set back reopens no window, and ends none early" {
  with_goal(purchase, for_carts, () => {
    expect outcome_for(with_cart("ann")) == "selected"
    move_clock(day * 400)
    expect submit([with_cart("ann"), with_cart("bob")]).status() == 200
    move_clock(day * -390)
    bought_at = enrollment_of("ann").enrolled_at + day
    expect submit([buyer("ann", [bought_at]), buyer("bob", [bought_at])]).status() == 200
    expect counts("contacted") == (1, 0, 1)
  })
}

test "goals change no reply to a batch or a trial" {
  var replies = List<Text>()
  shoppers = List.filled_by(20, number => shopper("s{number}", "cart@-1 purchase@{number * 20}"))
  for goal in [none, some(purchase)] {
    with_goal(goal, holding_out(50), () => {
      // With a goal, the first batch enrolls, the second settles, and the last does neither.
      for _ in 0..3 {
        trial = trial_of("boots", shoppers)
        replies.push_unique(trial.body + submit(shoppers).body)
        move_clock(day * 8)
      }

      if goal is not none { expect lift() != "null" }
    })
  }

  expect replies.size == 1
}
