// The owner's worked examples, through the whole server.
import json
import server/scenarios { Reply, day, kill, move_clock, start }
import ./audience { Step }
import ./batch { Shopper }
import ./campaign { Campaign, Policy }
import ./limits { Limit }
import ./samples { for_carts, no_purchase, once_a_minute, purchase, weekly }
import ./scenes {
  batch_of, contact_count, january, january_shopper, marketer, put_campaign, save_campaign,
  save_policy, sender, start_time, submit, trial_of, with_boots,
}

with scenarios

const ann = january_shopper("ann", "cart@1")
const bob = january_shopper("bob", "cart@1")
const left_cart = Step { action: "cart", then_no: [no_purchase] }

// For each shopper, the campaign that they get, or else their outcome.
fn answers(reply: Reply) -> List<Text> {
  List.filled_by(reply.int_at("submitted"), index => {
    outcome = reply.text_at("decisions.{index}.outcome")
    if outcome == "selected" { reply.text_at("decisions.{index}.campaign") } else { outcome }
  })
}

fn blames(reply: Reply, field: Str) -> Bool {
  reply.status() == 400 and reply.text_at("field") == field
}

test "a misspelt until, or one in the body, makes an opt-out for good" {
  with_boots(for_carts, () => {
    end = start_time + day * 7
    in_body = json.object().put("until", "{end}").finish()
    expect sender().put("/shoppers/ann/opt-out?untill={end}", "").status() == 204
    expect sender().put("/shoppers/bob/opt-out", in_body).status() == 204
    for id in ["ann", "bob"] {
      record = sender().get("/shoppers/{id}")
      expect record.json_at("opted_out_since") != "null"
      expect record.json_at("opted_out_until") == "null"
      refused = sender().put("/shoppers/{id}/opt-out?until={end}", "")
      expect refused.status() == 409 and refused.text_at("error") == "opted_out_for_good"
    }
  })
}

test "a refused batch saves none of its opt-outs, and leaves its key free" {
  with_boots(for_carts, () => {
    shoppers = [Shopper { ..ann, opted_out: true }, bob]
    var mistyped = json.decode<json.Tree>(batch_of(shoppers))
    total = ["shoppers", "1", "events", "0", "attributes", "total"]
    expect mistyped.put_at(total, json.decode<json.Tree>("5"))
    refused = sender().with_header("idempotency-key", "monday").post("/decisions", mistyped.json())
    expect blames(refused, "shoppers[1].events[0].attributes.total")
    expect blames(submit(shoppers, as_of: start_time + day, key: "monday"), "as_of")

    expect sender().get("/shoppers/ann").json_at("opted_out_since") == "null"
    expect contact_count("bob") == 0
    expect answers(submit(shoppers, key: "monday")) == ["opted_out", "boots"]
  })
}

test "a retry gets the first reply after an opt-out, the campaign's removal and a restart" {
  with_boots(for_carts, () => {
    first = submit([ann], key: "monday")
    expect answers(first) == ["boots"]
    expect marketer().put("/shoppers/ann/opt-out", "").status() == 204
    expect marketer().delete("/campaigns/boots").status() == 204
    kill()
    start([])
    expect submit([ann], key: "monday").body == first.body and contact_count("ann") == 1
    expect answers(submit([ann], key: "tuesday")) == ["opted_out"]
  })
}

test "an event after as_of still breaks a wait that it falls in" {
  with_boots(Campaign { ..for_carts, audience: [left_cart] }, () => {
    shoppers = [
      january_shopper("ann", "cart@1 purchase@3"),
      january_shopper("bob", "cart@1 purchase@5"),
    ]
    expect answers(submit(shoppers, january(2), key: "first")) == ["no_match", "waiting"]
    trial = trial_of("boots", shoppers, january(2))
    expect trial.int_at("conditions.1.removed") == 2 and trial.int_at("conditions.1.waiting") == 1
    expect answers(submit(shoppers, january(4), key: "second")) == ["no_match", "boots"]
  })
}

test "an audience that can never match is accepted" {
  with_boots(for_carts, () => {
    audience = [Step { ..left_cart, within: :days(2) }]
    expect put_campaign("boots", Campaign { ..for_carts, audience }).status() == 200
    expect answers(submit([ann], january(3), key: "first")) == ["waiting"]
    expect answers(submit([ann], january(4), key: "second")) == ["no_match"]
  })
}

test "holding someone out fixes a goal, through a removal and a restart" {
  holds_all = Campaign { ..for_carts, holdout_percent: 100 }
  with_boots(holds_all, purchase, () => {
    expect answers(submit([ann], key: "first")) == ["held_out"] and contact_count("ann") == 0
    refused = put_campaign("boots", holds_all)
    expect refused.status() == 409 and refused.text_at("error") == "goal_fixed"

    expect marketer().delete("/campaigns/boots").status() == 204
    kill()
    start([])
    expect marketer().get("/campaigns/boots/results").int_at("held_out.pending") == 1
    expect put_campaign("boots", holds_all).status() == 409
    expect put_campaign("boots", holds_all, purchase).status() == 201
  })
}

test "a campaign on trial competes with just the active ones" {
  with_boots(for_carts, () => {
    for (id, priority) in [("autumn", 1), ("coats", 1), ("top", 9)] {
      save_campaign(id, Campaign { ..for_carts, active: false, priority })
    }

    for id in ["autumn", "boots"] { expect trial_of(id, [ann]).int_at("selected") == 1 }
    expect trial_of("coats", [ann]).int_at("outranked") == 1
    expect trial_of("hats", [ann]).status() == 404
    for id in ["boots", "hats"] {
      expect blames(trial_of(id, [ann], start_time + day), "as_of")
    }
  })
}

test "a campaign's two limits and the policy's count alike in batches and trials" {
  limits = [once_a_minute, Limit { ..weekly, contacts: 2 }]
  with_boots(Campaign { ..for_carts, priority: 2, limits }, () => {
    save_campaign("news", for_carts)
    save_policy(Policy { limits: [Limit { contacts: 4, per: :days(30) }], holdout_percent: 0 })
    for index, answer in ["boots", "news", "boots", "news", "contact_limit", "contact_limit"] {
      if index == 2 { move_clock(61s) }
      heading = if answer == "boots" { "selected" } else { "contact_limit" }
      expect trial_of("boots", [ann]).int_at(heading) == 1
      expect answers(submit([ann], key: "{index}")) == [answer]
    }
  })
}
