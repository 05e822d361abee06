import ./audience { Step, Wait }
import ./contact { Contact }
import ./samples { daily, for_viewers, history, hour, open_policy }

// What's decided for Ann, who viewed something and was sent these campaigns an hour ago.
fn outcome(
  entries: [Entry],
  policy: Policy = open_policy,
  sent: [Str] = [],
  opted_out: Bool = false,
) -> Text {
  events = history("view@9")
  contacts = sent.map(id => Contact { campaign: id, at: hour(9) })
  lineup = Lineup(policy, entries)
  room = Room(lineup, contacts, hour(10))
  ann = Candidate { id: "ann", opted_out, events, room, as_of: hour(10) }
  decision = decide(lineup, ann).decision
  match decision {
    :selected(rank, _) => lineup.entries[rank].id
    :held_out(rank) => "held out of {lineup.entries[rank].id}"
    else => "{decision}"
  }
}

fn for_step(id: Str, step: Step) -> Entry {
  var entry = for_viewers(id, 100)
  entry.campaign.edit_value(it => it.audience = [step])
  entry
}

fn low() -> Entry { for_viewers("low", 1) }
fn high() -> Entry { for_viewers("high", 9, caps: [daily]) }
fn for_buyers() -> Entry { for_step("buyers", Step { action: "purchase" }) }

fn not_yet() -> Entry {
  no_cart = Wait { action: "cart", within: :days(1) }
  for_step("not-yet", Step { action: "view", then_no: [no_cart] })
}

test "the highest priority that matches wins, and a tie goes to the first id" {
  expect outcome([low(), for_buyers(), high(), not_yet()]) == "high"
  expect outcome([for_viewers("b", 5), for_viewers("a", 5), for_viewers("c", 5)]) == "a"
  expect outcome([for_viewers("a", Int.min_value()), for_viewers("z", Int.max_value())]) == "z"
}

test "a shopper who opted out gets nothing" {
  expect outcome([low(), high()], opted_out: true) == "opted_out"
  expect outcome([], opted_out: true) == "opted_out"
}

test "a campaign at its own limit gives way to the next" {
  expect outcome([low(), high()], sent: ["high"]) == "low"
  expect outcome([low(), high()], sent: ["low"]) == "high"
}

test "the retailer's limit counts every campaign" {
  policy = Policy { ..open_policy, limits: [daily] }
  expect outcome([low(), high()], policy, sent: ["another"]) == "contact_limit"
}

test "the retailer's holdout group gets nothing" {
  // Ann joins that group at 65%.
  expect outcome([low(), high()], Policy { ..open_policy, holdout_percent: 65 })
    == "held out of high"
  expect outcome([low(), high()], Policy { ..open_policy, holdout_percent: 64 }) == "high"
}

test "a campaign's holdout group gets no lower campaign in its place" {
  boots = for_viewers("boots", 5, holdout_percent: 54)
  expect outcome([low(), boots]) == "held out of boots"
  expect outcome([low(), boots, high()]) == "high"
  expect outcome([low(), for_viewers("boots", 5, holdout_percent: 53)]) == "boots"
}

test "a campaign with no room is passed over, even for someone in a holdout group" {
  boots = for_viewers("boots", 5, [daily], holdout_percent: 100)
  expect outcome([low(), boots], sent: ["boots"]) == "low"
  expect outcome([boots], sent: ["boots"]) == "contact_limit"

  everybody = Policy { ..open_policy, holdout_percent: 100 }
  expect outcome([low(), high()], everybody, sent: ["high"]) == "held out of low"
  expect outcome([low(), high()], Policy { ..everybody, limits: [daily] }, sent: ["another"])
    == "contact_limit"
}

test "the reason for none comes from the campaign that came closest" {
  expect outcome([for_buyers(), not_yet(), high()], sent: ["high"]) == "contact_limit"
  expect outcome([for_buyers(), not_yet()]) == "waiting"
  expect outcome([for_buyers()]) == "no_match" and outcome([]) == "no_match"
}
