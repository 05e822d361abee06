import server/access_test { Customer }
import server/request_search
import server/scenarios { anonymous }
import ./scenes {
  batch_of, boots, marketer, outcome_for, save_campaign, sender, shopper, with_server,
}

with scenarios

test "a caller needs a known token" {
  with_server(() => {
    stranger = anonymous().with_header("authorization", "Bearer [REDACTED]")
    expect stranger.put("/shoppers/ann/opt-out", "").status() == 401
    expect anonymous().put("/shoppers/ann/opt-out", "").status() == 401
    expect anonymous().get("/healthz").status() == 200
  })
}

// Sends requests that work, for the search to vary.
fn set_up(name: Str) -> Customer {
  save_campaign(name, boots)
  expect marketer().post("/campaigns/{name}/trial", batch_of([shopper(name)])).status() == 200
  expect outcome_for(shopper(name)) == "selected"
  Customer { people: [marketer(), sender()] }
}

test "no sequence of requests breaks a rule or gets a 500" (seed: request_search.Seed) {
  request_search.run(with_server, seed, set_up)
}
