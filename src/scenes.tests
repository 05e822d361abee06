// Helpers for the tests that run the real server on a simulated network, disk and clock.
import server/scenarios { TestClient, as_user }
import ./main

const marketer_token = "marketer-token-for-tests"
const sender_token = "sender-token-for-tests"

// The server starts just after 2027-03-01T09:00:00Z.
pub fn with_server(scene: fn()) {
  marketers = "MARKETER_TOKENS=mia:{marketer_token}"
  senders = "SENDER_TOKENS=mailer:{sender_token}"
  scenarios.run(main.main, settings: [marketers, senders], scene)
}

pub fn marketer() -> TestClient {
  as_user("mia").with_header("authorization", "Bearer {marketer_token}")
}

pub fn sender() -> TestClient {
  as_user("mailer").with_header("authorization", "Bearer {sender_token}")
}

// The audience from SPEC.md, to be contacted at most once a week.
pub const boots = `{"active":true,"priority":10,"holdout_percent":0,`
  + `"limits":[{"contacts":1,"per":{"days":7}}],"audience":[`
  + `{"action":"view","attributes":{"category":"boots"},"times":2},`
  + `{"action":"cart","then_no":[{"action":"purchase","within":{"days":3}}]}]}`

pub fn save_campaign(id: Str, body: Str) {
  expect marketer().put("/campaigns/{id}", body).text_at("id") == id
}
