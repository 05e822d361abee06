import server/scenarios { day, move_clock }
import ../campaign { Campaign }
import ../limits { Limit }
import ../samples { boots, weekly }
import ../scenes { marketer, outcome_for, save_campaign, sender, shopper, with_boots, with_server }

with scenarios

test "a shopper's record has their contacts, latest first, and their first opt-out" {
  with_server(() => {
    expect marketer().get("/shoppers/ann").body
      == `{"opted_out_since":null,"opted_out_until":null,"contacts":[],"next":null}`
    save_campaign("boots", boots)
    for opted_out in [false, false, true, true] {
      _ = outcome_for(shopper("ann", opted_out: opted_out))
      move_clock(day * 8)
    }

    record = marketer().get("/shoppers/ann")
    expect record.int_at("contacts.size") == 2 and record.text_at("contacts.0.campaign") == "boots"
    expect record.text_at("contacts.0.at").starts_with("2027-03-09")
    expect record.text_at("opted_out_since").starts_with("2027-03-17")
  })
}

test "a shopper's contacts come in pages" {
  with_boots(Campaign { ..boots, limits: [Limit { ..weekly, contacts: 101 }] }, () => {
    for _ in 0..101 { expect outcome_for(shopper("ann")) == "selected" }
    first = sender().get("/shoppers/ann")
    last = sender().get("/shoppers/ann?from={first.text_at("next")}")
    expect first.int_at("contacts.size") == 100
    expect last.int_at("contacts.size") == 1 and last.json_at("next") == "null"
  })
}
