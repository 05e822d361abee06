// Helpers for the tests that run the real server on a simulated network, disk and clock.
import format
import json { Json }
import time
import server/scenarios { Reply, TestClient, as_user }
import ./batch { Batch, Shopper }
import ./campaign { Campaign, Policy }
import ./goal { Goal }
import ./main
import ./samples { boots, dated_history }

const marketer_token = "marketer-token-for-tests"
const sender_token = "sender-token-for-tests"
const second_sender_token = "second-sender-token-for-tests"

// A scene's server starts just after this.
pub const start_time = moment("2027-03-01T09:00:00Z")

fn moment(text: Str) -> Moment { time.parse(text) else panic("that's a valid time") }

// Midnight on a day of January 2027. Day 0 is December 31, and so on back.
pub fn january(date: Int) -> Moment { moment("2027-01-01T00:00:00Z") + (date - 1) * 24h }

expect "{january(1)}" == "2027-01-01T00:00:00.000Z"

pub fn with_server(scene: fn()) {
  marketers = "MARKETER_TOKENS=mia:{marketer_token}"
  senders = "SENDER_TOKENS=mailer:{sender_token},texter:{second_sender_token}"
  scenarios.run(main.main, settings: [marketers, senders], scene)
}

pub fn fill_disk() {
  scenarios.wait(1m)  // The store sets some space aside.
  scenarios.main_host().edit_disk(disk => disk.free_bytes = 0)
}

pub fn marketer() -> TestClient {
  as_user("mia").with_header("authorization", "Bearer {marketer_token}")
}

pub fn sender() -> TestClient {
  as_user("mailer").with_header("authorization", "Bearer {sender_token}")
}

pub fn second_sender() -> TestClient {
  as_user("texter").with_header("authorization", "Bearer {second_sender_token}")
}

data CampaignBody is Json { campaign: format.Flat<Campaign>, goal: Goal? }

pub fn put_campaign(id: Str, campaign: Campaign, goal: Goal? = none) -> Reply {
  body = CampaignBody { campaign: format.Flat(campaign), goal }
  marketer().put("/campaigns/{id}", json.encode(body))
}

pub fn save_campaign(id: Str, campaign: Campaign, goal: Goal? = none) {
  expect put_campaign(id, campaign, goal).text_at("id") == id
}

pub fn save_policy(policy: Policy) {
  expect marketer().put("/policy", json.encode(policy)).status() == 200
}

// Runs a scene on a server that has this campaign, under the id "boots".
pub fn with_boots(campaign: Campaign = boots, goal: Goal? = none, scene: fn()) {
  with_server(() => {
    save_campaign("boots", campaign, goal)
    scene()
  })
}

// Matches the boots campaign.
pub const left_cart = "view/boots@-102 view/boots@-101 cart@-100"

// Here a history's hours count from when the server starts.
pub fn shopper(id: Str, words: Str = left_cart, opted_out: Bool = false) -> Shopper {
  Shopper { id, opted_out, events: dated_history(words, hours => start_time + hours * 1h) }
}

// Here a history's numbers are dates in January.
pub fn january_shopper(id: Str, words: Str) -> Shopper {
  Shopper { id, opted_out: false, events: dated_history(words, january) }
}

pub fn with_cart(id: Str, opted_out: Bool = false) -> Shopper { shopper(id, "cart@-23", opted_out) }

pub fn batch_of(shoppers: [Shopper], as_of: Moment? = none) -> Text {
  json.encode(Batch { shoppers, as_of })
}

pub fn submit(shoppers: [Shopper], as_of: Moment? = none, key: Str? = none) -> Reply {
  client = if key is some(given) {
    sender().with_header("idempotency-key", given)
  } else {
    sender()
  }

  client.post("/decisions", batch_of(shoppers, as_of))
}

pub fn outcome_for(one: Shopper) -> Text { submit([one]).text_at("decisions.0.outcome") }

pub fn trial_of(id: Str, shoppers: [Shopper], as_of: Moment? = none) -> Reply {
  marketer().post("/campaigns/{id}/trial", batch_of(shoppers, as_of))
}

pub fn contact_count(id: Str) -> Int { sender().get("/shoppers/{id}").int_at("contacts.size") }

pub fn last_contact(id: Str) -> Moment {
  moment(sender().get("/shoppers/{id}").text_at("contacts.0.at"))
}
