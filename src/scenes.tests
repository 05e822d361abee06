// Helpers for the tests that run the real server on a simulated network, disk and clock.
import server/scenarios { TestClient, as_user }
import ./main

const marketer_token = "marketer-token-for-tests"
const sender_token = "sender-token-for-tests"

// The server starts just after 2027-03-01T09:00:00Z.
pub fn with_server(scene: fn()) {
  marketers = "MARKETER_TOKENS=mia:{marketer_token}"
  senders = "SENDER_TOKENS=mailer:{sender_token}"
  scenarios.run(main.main, settings: [marketers, senders], scene)
}

pub fn marketer() -> TestClient {
  as_user("mia").with_header("authorization", "Bearer {marketer_token}")
}

pub fn sender() -> TestClient {
  as_user("mailer").with_header("authorization", "Bearer {sender_token}")
}
