import sim
import tasks
import server/scenarios { Reply, count_files_containing, day, kill, move_clock, start, wait }
import ../campaign { Campaign, Policy }
import ../limits { Limit }
import ../samples { boots, weekly }
import ../scenes {
  batch_of, contact_count, fill_disk, last_contact, left_cart, marketer, outcome_for, save_campaign,
  save_policy, second_sender, shopper, start_time, submit, trial_of, with_boots,
}

const fresh_cart = "view/boots@-3 view/boots@-2 cart@-1"

test "each shopper gets a campaign with its events, or a reason" with scenarios {
  with_boots(() => {
    // Of these shoppers, only Bo is in this group.
    save_policy(Policy { limits: [], holdout_percent: 25 })
    reply = submit([
      shopper("ann", "view/hats@-103 {left_cart}"),
      shopper("bo"),
      shopper("cy", opted_out: true),
      shopper("di", fresh_cart),
      shopper("ed", "{left_cart} purchase@-99"),
    ])

    outcomes = List.filled_by(5, index => reply.text_at("decisions.{index}.outcome"))
    expect outcomes == ["selected", "held_out", "opted_out", "waiting", "no_match"]
    expect reply.int_at("submitted") == 5 and reply.int_at("selected") == 1
    expect reply.text_at("decisions.0.campaign") == "boots"
    expect reply.int_at("decisions.0.events.0.size") == 2
    expect reply.text_at("decisions.0.events.1.0.id") == "cart@-100"
  })
}

test "an inactive campaign is given to nobody" with scenarios {
  with_boots(Campaign { ..boots, active: false }, () => {
    expect outcome_for(shopper("ann")) == "no_match"
  })
}

test "only the campaign system asks for decisions" with scenarios {
  with_boots(() => expect marketer().post("/decisions", batch_of([])).status() == 403)
}

test "a wait has to be over by the clock, and by the time of the histories" with scenarios {
  with_boots(() => {
    ann = shopper("ann", fresh_cart)
    as_of = start_time + 39h
    expect submit([ann], as_of).text_at("field") == "as_of"
    move_clock(70h)
    expect outcome_for(ann) == "waiting"
    move_clock(1h)
    expect submit([ann], as_of).text_at("decisions.0.outcome") == "waiting"
    expect outcome_for(ann) == "selected"
  })
}

test "a batch and a trial both end a wait by the server's clock, to the second" with scenarios {
  sim.set_max_delay(0ms)
  with_boots(() => {
    expect outcome_for(shopper("ann")) == "selected"  // Her contact tells the server's time.
    bo = shopper("bo", fresh_cart)
    wait_ends = bo.events[2].at + day * 3
    (offset, selected) = each((-1s, 0), (0s, 1))
    move_clock(wait_ends + offset - last_contact("ann"))
    expect trial_of("boots", [bo]).int_at("selected") == selected
    expect submit([bo]).int_at("selected") == selected
  })
}

test "a contact counts for its period, even after a crash or a new copy of the campaign"
    with scenarios {
  with_boots(() => {
    expect outcome_for(shopper("ann")) == "selected"
    kill()
    start([])
    expect marketer().delete("/campaigns/boots").status() == 204
    save_campaign("boots", boots)
    move_clock(day * 7 - 1h)
    expect outcome_for(shopper("ann")) == "contact_limit"
    expect outcome_for(shopper("an")) == "selected"
    move_clock(1h)
    expect outcome_for(shopper("ann")) == "selected"
  })
}

test "the retailer's limit holds across campaigns" with scenarios {
  with_boots(() => {
    for id in ["sale", "socks"] { save_campaign(id, boots) }
    save_policy(Policy { limits: [Limit { contacts: 2, per: :days(30) }], holdout_percent: 0 })
    for id in ["boots", "sale"] {
      expect submit([shopper("ann")]).text_at("decisions.0.campaign") == id
    }

    move_clock(each(0s, day * 29, day * -1))
    expect outcome_for(shopper("ann")) == "contact_limit"
  })
}

test "the longest limit that there can be, which reaches back before 1970, counts a contact"
    with scenarios {
  with_boots(Campaign { ..boots, limits: [Limit { ..weekly, per: :days(100_000) }] }, () => {
    expect outcome_for(shopper("ann")) == "selected"
    move_clock(day * 400)
    expect outcome_for(shopper("ann")) == "contact_limit"
  })
}

test "batches that overlap don't both use a shopper's last contact" with scenarios {
  with_boots(() => {
    outcomes = simulate(only: [], () => tasks.map_index(3, _ => outcome_for(shopper("ann"))))
    expect outcomes.sorted() == ["contact_limit", "contact_limit", "selected"]
  })
}

fn mondays_batch() -> Reply { submit([shopper("ann")], key: "monday") }

test "whatever fails, a retry gets the selection, which is counted" with scenarios {
  with_boots(() => {
    _ = simulate(() => mondays_batch())
    expect mondays_batch().text_at("decisions.0.campaign") == "boots"
    expect outcome_for(shopper("ann")) == "contact_limit"
  })
}

test "a retry gets the first reply for a day, and is then a new batch" with scenarios {
  with_boots(() => {
    key = each("monday", "k".repeat(9000))
    first = submit([shopper("ann")], key: key)
    wait(day - 1m)
    retry = submit([shopper("ann")], key: key)
    expect retry.status() == 200 and retry.body == first.body
    expect retry.header("content-type") == first.header("content-type")
    expect retry.header("x-already-done") == "1"

    wait(each(2m, 3h))
    second = submit([shopper("ann")], key: key)
    expect second.text_at("decisions.0.outcome") == "contact_limit"
    wait(day - 1m)
    expect submit([shopper("ann")], key: key).body == second.body
  })
}

// If the store forgot a key before its reply could be replaced, a batch in between would be
// refused.
test "a key is free again at the very moment that its retries end" with scenarios {
  sim.set_max_delay(0ms)
  with_boots(Campaign { ..boots, limits: [Limit { ..weekly, contacts: 9 }] }, () => {
    // Even simulated requests take time, and not always the same.
    scenarios.main_host().set_clock_speed(0)
    expect mondays_batch().status() == 200
    first = last_contact("ann")

    too_early = each(0s, 1ms)
    move_clock(day - too_early)
    expect mondays_batch().int_at("selected") == 1
    expect last_contact("ann") == if too_early == 0s { first + day } else { first }
  })
}

test "a retry that's under way as its day ends gets the first reply, or is a new batch"
    with scenarios {
  with_boots(() => {
    scenarios.main_host().set_clock_speed(0)
    first = mondays_batch()
    move_clock(day - 1ms)
    _ = simulate(only: [], () => tasks.map_index(2, index => {
      if index == 0 {
        retry = mondays_batch()
        expect retry.body == first.body or retry.text_at("decisions.0.outcome") == "contact_limit"
      } else {
        wait(Sim.below(40) * 100us)
        move_clock(1ms)
      }
    }))
  })
}

test "a batch with an empty key is refused, and one with no key keeps no reply" with scenarios {
  with_boots(() => {
    // A test's client leaves out an empty header. HTTP trims this one, so it arrives empty.
    refused = submit([shopper("ann")], key: " ")
    expect refused.status() == 400 and refused.text_at("error") == "odd_key"

    expect contact_count("ann") == 0
    for id in ["ann", "bo"] { expect outcome_for(shopper(id)) == "selected" }
    expect count_files_containing("cart@-100") == 0
  })
}

test "a clock that was a day fast doesn't get a retry decided again" with scenarios {
  with_boots(() => {
    save_campaign("sale", boots)
    expect mondays_batch().status() == 200
    move_clock(day)
    wait(50m)
    move_clock(day * -1)
    expect mondays_batch().text_at("error") == "key_reused"
    expect contact_count("ann") == 1
  })
}

test "a retry gets the first reply though the clock was set back past its as_of" with scenarios {
  with_boots(() => {
    first = submit([shopper("ann")], as_of: start_time, key: "monday")
    expect first.int_at("selected") == 1
    move_clock(-1m)
    expect submit([shopper("ann")], as_of: start_time, key: "monday").body == first.body
  })
}

test "retries that overlap all get the one reply" with scenarios {
  with_boots(() => {
    replies = simulate(only: [], () => tasks.map_index(3, _ => mondays_batch()))
    expect replies.all(reply => reply.text_at("decisions.0.outcome") == "selected")
    expect contact_count("ann") == 1
  })
}

test "batches that overtake each other are all decided, and each keeps its reply" with scenarios {
  with_boots(() => {
    for id in ["sale", "socks"] { save_campaign(id, boots) }
    keys: List<Text> = ["a", "b", "c", "c"]
    replies = simulate(only: [], () => tasks.map(keys, key => submit([shopper("ann")], key: key)))
    chosen = replies[..3].map(reply => reply.text_at("decisions.0.campaign"))
    expect chosen.sorted() == ["boots", "sale", "socks"]
    for index, key in keys {
      expect submit([shopper("ann")], key: key).body == replies[index].body
    }

    expect contact_count("ann") == 3
  })
}

test "a key stands for one batch from one sender" with scenarios {
  with_boots(() => {
    first = mondays_batch()
    expect submit([shopper("bo")], key: "monday").text_at("error") == "key_reused"
    expect submit([shopper("ann")], key: `""`).text_at("error") == "odd_key"
    expect submit([shopper("bo")], key: "tuesday").text_at("decisions.0.shopper") == "bo"

    other = second_sender().with_header("idempotency-key", "monday")
    expect other.post("/decisions", batch_of([shopper("cy")])).int_at("selected") == 1
    expect mondays_batch().body == first.body
  })
}

test "a reply outlasts a crash, and is erased once no retry can get it" with scenarios {
  with_boots(() => {
    first = mondays_batch()
    kill()
    start([])
    expect mondays_batch().body == first.body

    // Only the reply has a shopper's events. The store takes up to a day to erase what's removed.
    expect count_files_containing("cart@-100") > 0
    wait(day * 2 + 2h)
    expect count_files_containing("cart@-100") == 0
    expect contact_count("ann") == 1
  })
}

test "a full disk refuses a new batch, but not a retry" with scenarios {
  with_boots(() => {
    first = mondays_batch()
    fill_disk()
    expect submit([shopper("bo")], key: "tuesday").status() == 507
    wait(1m)
    expect mondays_batch().body == first.body
  })
}
