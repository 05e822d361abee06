import server/access_test { Customer }
import server/request_search
import server/scenarios { anonymous }
import ./campaign { Campaign }
import ./goal { Goal }
import ./samples { boots, purchase }
import ./scenes {
  batch_of, marketer, outcome_for, save_campaign, sender, shopper, trial_of, with_server,
}

with scenarios

test "a caller needs a known token" {
  with_server(() => {
    stranger = anonymous().with_header("authorization", "Bearer [REDACTED]")
    expect stranger.put("/shoppers/ann/opt-out", "").status() == 401
    expect anonymous().put("/shoppers/ann/opt-out", "").status() == 401
    expect anonymous().get("/healthz").status() == 200
  })
}

test "nothing that's stored is shown without a token" {
  with_server(() => {
    for path in ["/campaigns", "/campaigns/boots", "/policy", "/shoppers/ann"] {
      expect anonymous().get(path).status() == 401
    }

    expect anonymous().post("/campaigns/boots/trial", batch_of([])).status() == 401
  })
}

test "the server won't start if a sender has a marketer's name or token" {
  marketers = "MARKETER_TOKENS=mia:marketer-token-for-tests"
  shared = each("mia:sender-token-for-tests", "mailer:marketer-token-for-tests")
  scenarios.run(main, autostart: false, settings: [marketers, "SENDER_TOKENS={shared}"], () => {
    expect scenarios.start_command("").wait_for_exit(10s) == 2
  })
}

// Sends requests that work, for the search to vary.
fn set_up(name: Str) -> Customer {
  save_campaign(name, boots)
  goal = Goal { ..purchase, within: :minutes(1) }
  save_campaign("{name}-measured", Campaign { ..boots, priority: 11 }, goal)
  expect trial_of(name, [shopper(name)]).status() == 200
  expect outcome_for(shopper(name)) == "selected"
  Customer { people: [marketer(), sender()] }
}

test "no sequence of requests breaks a rule or gets a 500" (seed: request_search.Seed) {
  request_search.run(with_server, seed, set_up)
}
