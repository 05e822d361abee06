import ./samples { history, hour, no_purchase }

const of_boots: Attributes = Map.of_pairs([("category", "boots")])
const two_views = Step { action: "view", attributes: of_boots, times: 2 }
const cart = Step { action: "cart" }
const left_cart = Step { ..cart, then_no: [no_purchase] }

// The ids of the matching events, with a bar between steps, or else why there's no match.
fn outcome(steps: [Step], words: Str, as_of: Moment = hour(100)) -> Text {
  events = history(words)
  match find(steps, events, as_of) {
    :matched(trail) => {
      found = matching_events(steps, events, trail)
      found.map(step => step.map(event => "{event.id}").join(" ")).join(" | ")
    }
    :unmet(condition) => "unmet {condition}"
    :waiting(condition) => "waiting {condition}"
  }
}

test "steps have to happen in order, and often enough" {
  steps = [two_views, cart]
  expect outcome(steps, "view/boots@1 search@2 view/boots@3 cart@4")
    == "view/boots@1 view/boots@3 | cart@4"
  expect outcome(steps, "view/boots@1 view/hats@2 cart@3") == "unmet 0"
  expect outcome(steps, "view/boots@1 cart@2 view/boots@3") == "unmet 1"
  expect outcome(steps, "") == "unmet 0"
}

test "the order is that of the times, and the latest match is shown" {
  words = "cart@9 view/boots@7 cart@3 view/boots@2 view/boots@1"
  expect outcome([two_views, cart], words) == "view/boots@2 view/boots@7 | cart@9"
}

test "events at the same time count for one step, but not for two" {
  expect outcome([two_views], "view/boots@1 view/boots@1") == "view/boots@1 view/boots@1"
  expect outcome([two_views, cart], "view/boots@1 view/boots@2 cart@2") == "unmet 1"
  expect outcome([cart, cart], "cart@1") == "unmet 1"
}

test "an event in the future hasn't happened" {
  expect outcome([cart], "cart@100") == "cart@100"
  expect outcome([cart], each("cart@101", "cart@70000000")) == "unmet 0"
}

test "the first step's period counts back from now" {
  recent = Step { ..two_views, within: :hours(10) }
  expect outcome([recent], "view/boots@90 view/boots@95") == "view/boots@90 view/boots@95"
  expect outcome([recent], "view/boots@89 view/boots@95") == "unmet 0"
}

test "a later step's period counts on from any earlier match" {
  steps = [Step { action: "view" }, Step { ..cart, within: :hours(2) }]
  expect outcome(steps, "view@1 cart@4") == "unmet 1"
  expect outcome(steps, "view@1 view@5 cart@7 view@9") == "view@5 | cart@7"
}

test "a wait is unmet until its period ends" {
  steps = [two_views, left_cart]
  words = "view/boots@1 view/boots@2 cart@3"
  expect outcome(steps, words, each(hour(3), hour(75) - 1us)) == "waiting 2"
  expect outcome(steps, words, hour(75)) == "view/boots@1 view/boots@2 | cart@3"
}

test "an event at either end of a wait breaks it, and one outside doesn't" {
  expect outcome([left_cart], "purchase@{each(3, 4, 75)} cart@3") == "unmet 1"
  expect outcome([left_cart], "purchase@{each(2, 76)} cart@3") == "cart@3"
}

test "a wait is broken only by an event that has its attributes" {
  steps = [Step { ..cart, then_no: [Wait { ..no_purchase, attributes: of_boots }] }]
  expect outcome(steps, "cart@3 {each("purchase/hats", "purchase", "view/boots")}@4") == "cart@3"
  expect outcome(steps, "cart@3 purchase/boots@4") == "unmet 1"
}

test "a wait that's already broken isn't waiting" {
  expect outcome([left_cart], "cart@90 purchase@91") == "unmet 1"
}

test "a cart that was bought, or is too new, doesn't hide one that was left" {
  expect outcome([left_cart], "cart@1 purchase@2 cart@3 cart@99") == "cart@3"
}

test "a step's own events don't break its wait" {
  lapsed = Step { action: "purchase", then_no: [no_purchase] }
  expect outcome([lapsed], "purchase/boots@1 purchase/hats@1") == "purchase/hats@1"
  expect outcome([lapsed], "purchase@1 purchase@50") == "waiting 1"
}

test "waits run side by side, and the next step follows the longest" {
  no_call = Wait { action: "call", within: :hours(5) }
  steps = [
    Step { ..cart, then_no: [no_purchase, no_call] },
    Step { action: "view", within: :hours(2) },
  ]
  expect outcome(steps, "cart@0 call@5 view@73") == "unmet 2"
  expect outcome(steps, "cart@0 view@{each(6, 72, 75)}") == "unmet 3"
  expect outcome(steps, "cart@0 call@6 view@74") == "cart@0 | view@74"
}
