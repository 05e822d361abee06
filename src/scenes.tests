// Helpers for the tests that run the real server on a simulated network, disk and clock.
import json
import time
import server/scenarios { Reply, TestClient, as_user }
import ./batch { Batch, Shopper }
import ./event { Event }
import ./main
import ./samples { history, hour }

const marketer_token = "marketer-token-for-tests"
const sender_token = "sender-token-for-tests"
const second_sender_token = "second-sender-token-for-tests"

// The server starts just after 2027-03-01T09:00:00Z.
pub fn with_server(scene: fn()) {
  marketers = "MARKETER_TOKENS=mia:{marketer_token}"
  senders = "SENDER_TOKENS=mailer:{sender_token},texter:{second_sender_token}"
  scenarios.run(main.main, settings: [marketers, senders], scene)
}

pub fn marketer() -> TestClient {
  as_user("mia").with_header("authorization", "Bearer {marketer_token}")
}

pub fn sender() -> TestClient {
  as_user("mailer").with_header("authorization", "Bearer {sender_token}")
}

pub fn second_sender() -> TestClient {
  as_user("texter").with_header("authorization", "Bearer {second_sender_token}")
}

// The audience from SPEC.md, to be contacted at most once a week.
pub const boots = `{"active":true,"priority":10,"holdout_percent":0,`
  + `"limits":[{"contacts":1,"per":{"days":7}}],"audience":[`
  + `{"action":"view","attributes":{"category":"boots"},"times":2},`
  + `{"action":"cart","then_no":[{"action":"purchase","within":{"days":3}}]}]}`

pub fn save_campaign(id: Str, body: Str) {
  expect marketer().put("/campaigns/{id}", body).text_at("id") == id
}

// Matches the boots campaign.
pub const left_cart = "view/boots@-102 view/boots@-101 cart@-100"

// Here a history's hours count from when the server starts.
pub fn shopper(id: Str, words: Str = left_cart, opted_out: Bool = false) -> Shopper {
  started = time.parse("2027-03-01T09:00:00Z") else panic("that's a valid time")
  events = history(words).map(event => Event { ..event, at: started + (event.at - hour(0)) })
  Shopper { id, opted_out, events }
}

pub fn batch_of(shoppers: [Shopper]) -> Text { json.encode(Batch { shoppers }) }

pub fn submit(shoppers: [Shopper]) -> Reply { sender().post("/decisions", batch_of(shoppers)) }

pub fn outcome_for(one: Shopper) -> Text { submit([one]).text_at("decisions.0.outcome") }
