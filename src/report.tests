import ./samples { for_viewers, history, hour, open_policy }

fn report_on(decisions: [Decision]) -> Report {
  events = history("view@1 cart@2")
  shoppers =
    List.filled_by(decisions.size, index => Shopper { id: "s{index}", opted_out: false, events })
  Report(Lineup(open_policy, [for_viewers("low", 1), for_viewers("high", 2)]), shoppers, decisions)
}

test "only a selected shopper's line has a campaign and events" {
  [selected, held_out] =
    report_on([:selected(1, [hour(1)]), :held_out(0)]).decisions else panic("two lines")
  expect selected.campaign == "low" and selected.events == [history("view@1")]
  expect json.encode(held_out)
    == `{"shopper":"s1","outcome":"held_out","campaign":null,"held_out_of":"high","events":[]}`
}

test "each reason has its own count" {
  reasons: List<Decision> = [:opted_out, :no_match, :waiting, :held_out(0), :contact_limit]
  var decisions = List<Decision>()
  for index, reason in reasons { decisions.grow_by(index + 1, reason) }
  expect report_on(decisions).excluded
    == Excluded { opted_out: 1, no_match: 2, waiting: 3, held_out: 4, contact_limit: 5 }
}
