// Compares the whole server with a model of NOTES.md, which checks what no claim reaches: that the
// routes hand the proved code the right data and times. The model counts in whole hours.
import json
import random
import server/scenarios { Reply, power_loss, start, wait }
import ./audience { Step, Wait }
import ./campaign { Campaign, Policy }
import ./goal { Goal }
import ./limits { Limit }
import ./scenes {
  marketer, put_campaign, save_policy, sender, shopper, start_time, submit, with_server,
}

const shopper_ids: List<Text> = ["an", "ann", "bo"]
const offer_ids: List<Text> = ["boots", "hats", "sale"]
const actions: List<Text> = ["view", "cart"]

// No period is a multiple of a pause, so it doesn't matter that requests take a few milliseconds.
const pause_hours = 13
const wait_hours = 30

data Cap { contacts: Int, days: Int }

// What a campaign and the policy both have. A holdout group here is everybody or nobody.
data Terms { caps: List<Cap> = [], holds_out: Bool = false }

data Offer {
  id: Text,
  is_active: Bool,
  priority: Int,
  action: Text,
  has_wait: Bool,
  terms: Terms,
  goal_hours: Int?,
}

// A shopper who did one thing, at hour 0, and who orders at some hour. Every goal is an order.
data Visit { shopper: Text, action: Text, opted_out: Bool, order_hour: Int }

data Absence { since_hour: Int, until_hour: Int? }
data Touch { shopper: Text, offer: Text, hour: Int }
data Member { shopper: Text, offer: Text, group: Text, hour: Int, goal_hours: Int, status: Text }
data Answered { visits: List<Visit>, hour: Int, reply: Text }

data Model {
  hour: Int = 0,
  policy: Terms = Terms {},
  offers: Map<Text, Offer> = Map(),
  last_saved: Map<Text, Offer> = Map(),  // These outlast a removal.
  opt_outs: Map<Text, Absence> = Map(),  // A break is removed when it ends.
  touches: List<Touch> = [],
  members: List<Member> = [],
  answered: List<Answered> = [],  // A batch's key is its position.
}

fn Model.is_full(self, terms: Terms, counts: fn(Touch) -> Bool) -> Bool {
  terms.caps.any(cap => {
    @touches.count(touch => counts(touch) and @hour < touch.hour + 24 * cap.days) >= cap.contacts
  })
}

// What the offer would make of the shopper if it had no rivals.
fn Model.outcome(self, offer: Offer, visit: Visit) -> Text {
  if offer.action != visit.action { return "no_match" }
  if offer.has_wait and @hour < wait_hours { return "waiting" }
  is_limited = @is_full(@policy, touch => touch.shopper == visit.shopper)
    or @is_full(offer.terms, touch => touch.shopper == visit.shopper and touch.offer == offer.id)
  if is_limited { return "contact_limit" }
  if @policy.holds_out or offer.terms.holds_out { "held_out" } else { "selected" }
}

// The outcome, and the offer that selects the shopper or holds them out.
fn Model.decision(self, visit: Visit) -> (Text, Text?) {
  if visit.opted_out or @opt_outs.has(visit.shopper) { return ("opted_out", none) }
  active = @offers.values().filter(offer => offer.is_active)
  winner = active
    .filter(offer => @outcome(offer, visit) is "selected" | "held_out")
    .min_by(offer => (-offer.priority, offer.id[..]))
  if winner is some(offer) { return (@outcome(offer, visit), offer.id) }
  for reason in ["contact_limit", "waiting"] {
    if active.any(offer => @outcome(offer, visit) == reason) { return (reason, none) }
  }

  ("no_match", none)
}

fn send(visits: [Visit], key: Int) -> Reply {
  shoppers = visits.map(visit => {
    shopper(visit.shopper, "{visit.action}@0 order@{visit.order_hour}", visit.opted_out)
  })

  submit(shoppers, key: "{key}")
}

fn Model.opt_out(edit self, who: Text, until_hour: Int?) {
  @opt_outs[who] = Absence { since_hour: @opt_outs.get(who)?.since_hour else @hour, until_hour }
}

fn Model.ask_for_break(edit self, who: Text, until_hour: Int, is_sender: Bool) {
  client = if is_sender { sender() } else { marketer() }
  status = client.put("/shoppers/{who}/opt-out?until={start_time + until_hour * 1h}", "").status()
  is_sooner = @opt_outs.get(who)?.until_hour is some(end) and until_hour < end
  if until_hour <= @hour {
    expect status == 400
  } else if @opt_outs.get(who) is some(had) and had.until_hour is none {
    expect status == 409
  } else if is_sooner and not is_sender {
    expect status == 403
  } else {
    expect status == 204
    @opt_out(who, until_hour)
  }

  @check_record(who)
}

fn Model.check_record(self, who: Text) {
  record = sender().get("/shoppers/{who}")
  expect record.int_at("contacts.size") == @touches.count(touch => touch.shopper == who)
  expect hour_at(record, "opted_out_since") == @opt_outs.get(who)?.since_hour
  expect hour_at(record, "opted_out_until") == @opt_outs.get(who)?.until_hour
}

fn hour_at(reply: Reply, field: Str) -> Int? {
  json.decode<Moment?>(reply.json_at(field)).map(at => (at - start_time).seconds() / 3600)
}

fn Model.enroll(edit self, who: Text, offer: Text, outcome: Str) {
  goal_hours = @offers[offer].goal_hours else return
  if @members.any(member => member.shopper == who and member.offer == offer) { return }
  group = match outcome {
    "selected" => "contacted"
    _ if @policy.holds_out => "retailer_held_out"
    else => "held_out"
  }

  @members.push(Member { shopper: who, offer, group, hour: @hour, goal_hours, status: "pending" })
}

fn Model.settle(edit self, visit: Visit) {
  for edit member in @members {
    ends = member.hour + member.goal_hours
    if member.shopper == visit.shopper and member.status == "pending" and @hour >= ends {
      member.status = if member.hour < visit.order_hour <= ends {
        "converted"
      } else {
        "not_converted"
      }
    }
  }
}

fn Model.check_results(self, id: Text) {
  members = @members.filter(member => member.offer == id)
  for who in shopper_ids {
    shown = sender().get("/campaigns/{id}/results/{who}")
    if members.first_where(member => member.shopper == who) is some(found) {
      expect shown.text_at("group") == found.group and shown.text_at("status") == found.status
    } else {
      expect shown.status() == 404
    }
  }

  counts = sender().get("/campaigns/{id}/results")
  if members.is_empty() and @offers.get(id)?.goal_hours is none {
    expect counts.status() == 404
    return
  }

  for group in ["contacted", "held_out", "retailer_held_out"] {
    for status in ["pending", "converted", "not_converted"] {
      expect counts.int_at("{group}.{status}")
        == members.count(member => member.group == group and member.status == status)
    }
  }
}

fn Model.submit(edit self, visits: [Visit], key: Int) -> Answered {
  reply = send(visits, key)
  for index, visit in visits {
    (outcome, offer) = @decision(visit)
    expect reply.text_at("decisions.{index}.outcome") == outcome
    if visit.opted_out { @opt_out(visit.shopper, none) }
    @settle(visit)
    id = offer else continue
    @enroll(visit.shopper, id, outcome)
    if outcome == "held_out" {
      expect reply.text_at("decisions.{index}.held_out_of") == id
    } else {
      expect reply.text_at("decisions.{index}.campaign") == id
      @touches.push(Touch { shopper: visit.shopper, offer: id, hour: @hour })
    }
  }

  Answered { visits, hour: @hour, reply: reply.body }
}

fn Model.retry(edit self, key: Int) {
  first = @answered[key]
  if @hour < first.hour + 24 {
    expect send(first.visits, key).body == first.reply
  } else {
    @answered[key] = @submit(first.visits, key)
  }
}

fn Terms.limits(self) -> List<Limit> {
  @caps.map(cap => Limit { contacts: cap.contacts, per: :days(cap.days) })
}

fn Terms.percent(self) -> Int {
  if @holds_out { 100 } else { 0 }
}

fn Model.save_policy(edit self, terms: Terms) {
  save_policy(Policy { limits: terms.limits(), holdout_percent: terms.percent() })
  @policy = terms
}

fn Model.save_offer(edit self, offer: Offer) {
  no_purchase = Wait { action: "purchase", within: :hours(wait_hours) }
  step = Step { action: offer.action, then_no: if offer.has_wait { [no_purchase] } else { [] } }
  campaign = Campaign {
    active: offer.is_active,
    priority: offer.priority,
    audience: [step],
    limits: offer.terms.limits(),
    holdout_percent: offer.terms.percent(),
  }

  goal = offer.goal_hours.map(hours => Goal { action: "order", within: :hours(hours) })
  reply = put_campaign(offer.id, campaign, goal)
  is_fixed = @members.any(member => member.offer == offer.id)
    or @touches.any(touch => touch.offer == offer.id)
  if is_fixed and @last_saved[offer.id].goal_hours != offer.goal_hours {
    expect reply.text_at("error") == "goal_fixed"
  } else {
    expect reply.text_at("id") == offer.id
    @offers[offer.id] = offer
    @last_saved[offer.id] = offer
  }
}

fn draw(edit rng: random.Rng, texts: [Text]) -> Text { texts[rng.below(texts.size)] }

fn draw_terms(edit rng: random.Rng) -> Terms {
  caps =
    List.filled_by(rng.below(3), _ => Cap { contacts: 1 + rng.below(3), days: 1 + rng.below(3) })
  Terms { caps, holds_out: rng.below(8) == 0 }
}

fn draw_offer(edit rng: random.Rng, id: Text) -> Offer {
  Offer {
    id,
    is_active: rng.below(5) > 0,
    priority: rng.below(2),
    action: draw(edit rng, actions),
    has_wait: rng.below(3) == 0,
    terms: draw_terms(edit rng),
    goal_hours: [none, some(5), some(20), some(20), some(20)][rng.below(5)],
  }
}

fn draw_visits(edit rng: random.Rng, hour: Int) -> List<Visit> {
  var ids = copy shopper_ids
  rng.shuffle(edit ids)
  ids.map(id => Visit {
    shopper: id,
    action: draw(edit rng, actions),
    opted_out: rng.below(20) == 0,
    order_hour: hour - rng.below(30),
  })
}

fn Model.take_step(edit self, edit rng: random.Rng) {
  (who, id) = (draw(edit rng, shopper_ids), draw(edit rng, offer_ids))
  match rng.below(23) {
    0 => @save_policy(draw_terms(edit rng))
    1..=2 => @save_offer(draw_offer(edit rng, id))
    3 => {
      status = marketer().delete("/campaigns/{id}").status()
      expect status == if @offers.swap_remove(id) is none { 404 } else { 204 }
    }
    4 => {
      expect marketer().put("/shoppers/{who}/opt-out", "").status() == 204
      @opt_out(who, none)
    }
    5..=7 => {
      expect sender().delete("/shoppers/{who}/opt-out").status() == 204
      _ = @opt_outs.swap_remove(who)
    }
    8..=9 => {
      wait(pause_hours * 1h, jumps: 1)
      @hour += pause_hours
      @opt_outs.retain((_, absence) => @hour < (absence.until_hour else return true))
    }
    10 => {
      power_loss()
      start([])
    }
    11..=13 if not @answered.is_empty() => @retry(rng.below(@answered.size))
    14..=16 => @ask_for_break(who, @hour + rng.below(30) - 2, is_sender: rng.below(2) == 0)
    else => @answered.push(@submit(draw_visits(edit rng, @hour), @answered.size))
  }
}

test "the server agrees with a plain model" (seed: u64) with scenarios {
  set_time_limit(120s)
  with_server(() => {
    var rng = random.new(seed), model = Model {}
    for id in offer_ids { model.save_offer(draw_offer(edit rng, id)) }
    for _ in 0..70 { model.take_step(edit rng) }
    for id in offer_ids { model.check_results(id) }
    for id in shopper_ids { model.check_record(id) }
  })
}
