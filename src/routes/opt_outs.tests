import json { Json }
import sim
import tasks
import server/scenarios {
  Reply, TestClient, anonymous, day, kill, main_host, move_clock, power_loss, start, wait,
}
import ../batch { Shopper }
import ../campaign { Campaign }
import ../limits { Limit }
import ../samples { for_carts, purchase }
import ../scenes {
  contact_count, fill_disk, last_contact, marketer, outcome_for, save_campaign, sender, shopper,
  start_time, submit, trial_of, with_boots, with_cart, with_server,
}

with scenarios

test "an opt-out is saved once, and outlasts a power failure" {
  with_server(() => {
    expect marketer().put("/shoppers/ann/opt-out", "").status() == 204
    since = marketer().get("/shoppers/ann").text_at("opted_out_since")
    move_clock(1h)
    expect sender().put("/shoppers/ann/opt-out", "").status() == 204
    power_loss()
    start([])
    expect marketer().get("/shoppers/ann").text_at("opted_out_since") == since
  })
}

test "only the campaign system lifts an opt-out" {
  with_boots(() => {
    id = each("ann", "crm:ann+shop=1@example.com")
    expect marketer().put("/shoppers/{id}/opt-out", "").status() == 204
    expect marketer().delete("/shoppers/{id}/opt-out").status() == 403
    expect outcome_for(shopper(id)) == "opted_out"
    expect sender().delete("/shoppers/{id}/opt-out").status() == 204
    expect outcome_for(shopper(id)) == "selected"
  })
}

test "an opt-out is remembered, however it came" {
  with_boots(() => {
    expect outcome_for(shopper("ann", opted_out: true)) == "opted_out"
    expect marketer().put("/shoppers/bo/opt-out", "").status() == 204
    expect submit([shopper("ann"), shopper("bo")]).int_at("excluded.opted_out") == 2
  })
}

test "an opt-out with an empty key is refused" {
  with_boots(() => {
    // A test's client leaves out an empty header. HTTP trims this one, so it arrives empty.
    refused = sender().with_header("idempotency-key", " ").put("/shoppers/ann/opt-out", "")
    expect refused.status() == 400 and refused.text_at("error") == "odd_key"
    expect outcome_for(shopper("ann")) == "selected"
  })
}

test "a disk that's too full for a batch still takes an opt-out" {
  with_boots(() => {
    expect submit([shopper("ann")], key: "monday").status() == 200
    fill_disk()
    expect submit([shopper("bo")], key: "tuesday").status() == 507
    wait(1m)
    expect marketer().put("/shoppers/bo/opt-out", "").status() == 204
  })
}

// The tests of breaks count time from T, which is an hour after the server starts.
fn at(offset: Duration) -> Moment { start_time + 1h + offset }

// The clock moves by whole milliseconds, and keeps its fraction of one.
fn set_clock(offset: Duration) {
  now = main_host().run_function(() => Clock.now())
  move_clock(at(offset) - Moment.from_ms(now.ms()))
}

// Runs a scene from T, with no delays, so that the clock can be set exactly.
fn with_exact_clock(scene: fn()) {
  sim.set_max_delay(0ms)
  with_boots(for_carts, () => {
    set_clock(0s)
    scene()
  })
}

fn ask_for_break(client: TestClient, until: Str) -> Reply {
  client.put("/shoppers/ann/opt-out?until={until}", "")
}

fn take_break(client: TestClient, until: Duration) {
  expect ask_for_break(client, "{at(until)}").status() == 204
}

data Shown is Json { opted_out_since: Moment?, opted_out_until: Moment? }

// When the opt-out began and ends. The first is cut to the second, since a request takes time.
fn opt_out_of(id: Str) -> (Duration?, Duration?) {
  shown = json.decode<Shown>(sender().get("/shoppers/{id}").body)
  since = shown.opted_out_since.map(began => (began - at(0s)).seconds() * 1s)
  (since, shown.opted_out_until.map(end => end - at(0s)))
}

// How many a trial counts as opted out, and as selected.
fn trial_counts(shoppers: [Shopper]) -> (Int, Int) {
  trial = trial_of("boots", shoppers)
  (trial.int_at("opted_out"), trial.int_at("selected"))
}

test "a break lasts through a restart, and is then over with no further request" {
  with_exact_clock(() => {
    (ann, bob) = (with_cart("ann"), with_cart("bob"))
    take_break(marketer(), day * 7)
    expect opt_out_of("ann") == (0s, day * 7)

    set_clock(day)
    expect trial_counts([ann, bob]) == (1, 1)
    reply = submit([ann, bob])
    expect reply.text_at("decisions.0.outcome") == "opted_out"
    expect reply.text_at("decisions.1.campaign") == "boots"

    if each(false, true) { power_loss() } else { kill() }
    start([])
    set_clock(day * 7 - 1s)
    expect opt_out_of("ann") == (0s, day * 7) and trial_counts([ann]) == (1, 0)
    expect outcome_for(ann) == "opted_out"

    set_clock(day * 7)
    match each("record", "trial", "batch") {
      "record" => expect opt_out_of("ann") == (none, none)
      "trial" => expect trial_counts([ann]) == (0, 1)
      else => expect submit([ann]).text_at("decisions.0.campaign") == "boots"
    }
  })
}

test "a break goes by the server's clock, and not by as_of" {
  with_exact_clock(() => {
    take_break(sender(), day * 7)
    (now, as_of, selected) = each((day * 8, day * 6, 1), (day, -1h, 0))
    set_clock(now)
    expect trial_of("boots", [with_cart("ann")], at(as_of)).int_at("selected") == selected
    expect submit([with_cart("ann")], at(as_of)).int_at("selected") == selected
  })
}

test "the sender moves a break's end either way, and a break after that has a new date" {
  with_exact_clock(() => {
    take_break(sender(), day * 7)
    set_clock(day)
    take_break(sender(), day * 14)
    expect opt_out_of("ann") == (0s, day * 14)

    set_clock(day * 8)
    expect outcome_for(with_cart("ann")) == "opted_out"
    take_break(sender(), day * 9)
    expect opt_out_of("ann") == (0s, day * 9)
    set_clock(day * 9)
    expect outcome_for(with_cart("ann")) == "selected"

    set_clock(day * 10)
    take_break(sender(), day * 11)
    expect opt_out_of("ann") == (day * 10, day * 11)
  })
}

test "an end that's empty, isn't a time or isn't later than now is refused" {
  with_exact_clock(() => {
    until: Text = each("", "soon", "2027-04-01", "2027-04-01T00:00:00", "{at(-day)}", "{at(0s)}")
    refused = ask_for_break(sender(), until)
    expect refused.status() == 400 and refused.text_at("field") == "until"
    expect ask_for_break(anonymous(), "{at(day)}").status() == 401
    expect opt_out_of("ann") == (none, none) and outcome_for(with_cart("ann")) == "selected"

    take_break(sender(), day)
    expect ask_for_break(marketer(), until).text_at("field") == "until"
    expect opt_out_of("ann") == (0s, day)
  })
}

test "an end may have an offset and a fraction, as an event's time may" {
  with_exact_clock(() => {
    expect ask_for_break(sender(), "2027-03-02T12:00:00.25%2B02:00").status() == 204
    expect opt_out_of("ann") == (0s, day + 250ms)
  })
}

test "only the sender ends a break early, and an opt-out with no end lasts" {
  with_exact_clock(() => {
    take_break(sender(), day * 7)
    expect sender().put("/shoppers/bob/opt-out", "").status() == 204
    expect opt_out_of("bob") == (0s, none)

    set_clock(day)
    expect marketer().delete("/shoppers/ann/opt-out").status() == 403
    expect sender().delete("/shoppers/ann/opt-out").status() == 204
    expect opt_out_of("ann") == (none, none) and outcome_for(with_cart("ann")) == "selected"

    set_clock(day * 400)
    expect outcome_for(with_cart("bob")) == "opted_out"
  })
}

test "a break changes no contact, limit or enrollment" {
  with_exact_clock(() => {
    monthly = Limit { contacts: 1, per: :days(30) }
    save_campaign("boots", Campaign { ..for_carts, limits: [monthly] }, purchase)
    expect outcome_for(with_cart("ann")) == "selected"
    began = last_contact("ann") - at(0s)

    set_clock(began + day)
    take_break(sender(), began + day * 10)
    ann = shopper("ann", "cart@-23 purchase@49")
    set_clock(began + day * 7)
    expect outcome_for(ann) == "opted_out"
    expect sender().get("/campaigns/boots/results/ann").text_at("status") == "converted"

    set_clock(began + day * 10)
    expect outcome_for(ann) == "contact_limit"
    set_clock(began + day * 30)
    expect outcome_for(ann) == "selected"
  })
}

test "a marketer may lengthen a break, but not make any opt-out end sooner" {
  with_exact_clock(() => {
    for until in [day * 7, day * 14, day * 14] { take_break(marketer(), until) }
    expect ask_for_break(marketer(), "{at(day * 14 - 1s)}").status() == 403
    expect opt_out_of("ann") == (0s, day * 14)

    set_clock(day * 14)
    take_break(marketer(), day * 15)
    expect opt_out_of("ann") == (day * 14, day * 15)

    expect marketer().put("/shoppers/ann/opt-out", "").status() == 204
    expect is_refused_for_good(ask_for_break(marketer(), "{at(day * 16)}"))
    set_clock(day * 400)
    expect opt_out_of("ann") == (day * 14, none) and outcome_for(with_cart("ann")) == "opted_out"
  })
}

fn is_refused_for_good(reply: Reply) -> Bool {
  reply.status() == 409 and reply.text_at("error") == "opted_out_for_good"
}

test "a break that's asked for again doesn't end an opt-out that's now for good" {
  with_exact_clock(() => {
    take_break(sender(), day * 7)
    set_clock(day)
    expect marketer().put("/shoppers/ann/opt-out", "").status() == 204
    for client in [sender(), marketer()] {
      expect is_refused_for_good(ask_for_break(client, "{at(day * 7)}"))
      expect ask_for_break(client, "soon").status() == 400
      expect ask_for_break(client, "{at(0s)}").status() == 400
    }

    expect opt_out_of("ann") == (0s, none)
    kill()
    start([])
    set_clock(day * 8)
    expect outcome_for(with_cart("ann")) == "opted_out"
  })
}

test "a break's retry under its key gets the first reply, and leaves an opt-out for good" {
  with_exact_clock(() => {
    mailer = sender().with_header("idempotency-key", "monday")
    take_break(mailer, day * 7)
    expect marketer().put("/shoppers/ann/opt-out", "").status() == 204
    take_break(mailer, day * 7)
    expect opt_out_of("ann") == (0s, none)
  })
}

test "someone who opted out in a batch can take a break once the sender has lifted that" {
  with_exact_clock(() => {
    expect outcome_for(with_cart("ann", opted_out: true)) == "opted_out"
    expect is_refused_for_good(ask_for_break(sender(), "{at(day * 7)}"))

    set_clock(day)
    expect sender().delete("/shoppers/ann/opt-out").status() == 204
    take_break(sender(), day * 7)
    expect opt_out_of("ann") == (day, day * 7)
    expect ask_for_break(marketer(), "{at(day * 3)}").status() == 403
    take_break(sender(), day * 3)

    set_clock(day * 3)
    expect submit([with_cart("ann")]).text_at("decisions.0.campaign") == "boots"
  })
}

test "an opt-out with no end is for good, during a break or after it, however it comes" {
  with_exact_clock(() => {
    take_break(sender(), day * 7)
    (now, since) = each((day, 0s), (day * 8, day * 8))
    set_clock(now)
    if each(false, true) {
      expect outcome_for(with_cart("ann", opted_out: true)) == "opted_out"
    } else {
      expect marketer().put("/shoppers/ann/opt-out", "").status() == 204
    }

    set_clock(day * 400)
    expect opt_out_of("ann") == (since, none) and outcome_for(with_cart("ann")) == "opted_out"
  })
}

test "a clock that was fast doesn't cut a break short once it's put right" {
  with_exact_clock(() => {
    take_break(sender(), day * 7)
    set_clock(day * 8)
    expect outcome_for(with_cart("ann")) == "selected"
    set_clock(each(day, -day))
    expect opt_out_of("ann") == (0s, day * 7) and outcome_for(with_cart("ann")) == "opted_out"
  })
}

test "a break that's saved after a batch is searched keeps the shopper out of that batch" {
  with_exact_clock(() => {
    // A search sees only what's on disk, so this one misses the break that's ahead of it in line.
    scenarios.set_disk_fault(:slow(2s))
    _ = tasks.map_index(2, index => {
      if index == 0 { return take_break(marketer(), day * 7) }
      wait(500ms)
      expect trial_counts([with_cart("ann")]) == (0, 1)
      expect outcome_for(with_cart("ann")) == "opted_out"
    })

    expect contact_count("ann") == 0
  })
}

test "of marketers' requests that overlap, the longest stands" {
  with_server(() => {
    (last, longest): (Text, Duration?) = each(("?until={at(day * 9)}", some(day * 9)), ("", none))
    queries: List<Text> = ["?until={at(day * 7)}", last, "?until={at(day * 8)}"]
    statuses = simulate(only: [], () => {
      tasks.map(queries, query => marketer().put("/shoppers/ann/opt-out{query}", "").status())
    })

    refusal = if longest is none { 409 } else { 403 }
    expect statuses[1] == 204 and [204, refusal].has(statuses[2])
    expect [204, refusal].has(statuses[0]) or (statuses[0] == 403 and statuses[2] == 204)
    expect opt_out_of("ann").0 is not none and opt_out_of("ann").1 == longest
  })
}

test "an opt-out for good stands, however it overlaps with the sender's breaks" {
  with_server(() => {
    is_in_batch = each(false, true)
    _ = simulate(only: [], () => tasks.map_index(3, index => {
      if index != 1 {
        reply = ask_for_break(sender(), "{at(day * 7)}")
        expect reply.status() == 204 or is_refused_for_good(reply)
      } else if is_in_batch {
        expect outcome_for(with_cart("ann", opted_out: true)) == "opted_out"
      } else {
        expect marketer().put("/shoppers/ann/opt-out", "").status() == 204
      }
    }))

    expect opt_out_of("ann").0 is not none and opt_out_of("ann").1 is none
  })
}

test "whatever fails, a break that was confirmed holds, and none is saved without its end" {
  with_boots(for_carts, () => {
    reply = simulate(() => ask_for_break(sender(), "{at(day * 7)}"))
    (since, until) = opt_out_of("ann")
    if reply.end is :status(204) or since is not none {
      expect until == day * 7 and outcome_for(with_cart("ann")) == "opted_out"
    }
  })
}
