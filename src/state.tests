// Each test breaks a rule on purpose, so that it's noticed if the rule is weakened.
import ./contact { ContactRow }
import ./samples { for_viewers, hour }

// Whether the rules allow a change that contacts Ann and also does this. Bo was contacted earlier,
// and that batch's reply is kept. Cy has opted out, Di is on a break, and Ed's is just over.
fn allows(also: fn(edit State), role: Int = access.sender_role) -> Bool {
  var before = State {}
  for id in ["sale", "other"] { before.campaigns.put(id, for_viewers(id, 1).campaign) }
  before.contacts.insert(("bo", hour(1), "first"), ContactRow { campaign: "sale" })
  before.replies.keep(replies.id_of("mailer", "first"), "Bo was selected", hour(1))
  before.opt_out("cy", hour(1))
  before.opt_out("di", hour(1), until: hour(5))
  before.opt_out("ed", hour(1), until: hour(2))

  var after = copy before, tx = saved_state.fake_tx("mailer", hour(2), role)
  after.contacts.insert(("ann", hour(2), "second"), ContactRow { campaign: "sale" })
  also(edit after)
  saved_state.run_rules(before, after, edit tx)
  tx.broken_rule is none
}

test "a contact is never changed or forgotten" {
  expect allows(_ => {})
  expect not allows(state => state.contacts.remove(("bo", hour(1), "first")))
  expect not allows(state => state.contacts.put(("bo", hour(1), "first"), ContactRow {
    campaign: "other",
  }))
}

test "nobody who opted out is contacted" {
  expect allows(state => state.opt_out("bo", hour(2)))
  expect not allows(state => state.opt_out("ann", hour(2)))
  expect not allows(state => {
    state.opt_outs.remove("cy")
    state.contacts.insert(("cy", hour(2), "second"), ContactRow { campaign: "sale" })
  })
}

test "nobody is contacted during their break" {
  expect allows(state => state.opt_out("ann", hour(1), until: hour(2)))
  expect not allows(state => state.opt_out("ann", hour(1), until: hour(2) + 1us))
  expect not allows(state => {
    state.opt_out("di", hour(1), until: hour(2))
    state.contacts.insert(("di", hour(2), "second"), ContactRow { campaign: "sale" })
  })
}

test "only the campaign system lifts an opt-out" {
  expect allows(state => state.opt_outs.remove("cy"))

  role = each(0, access.marketer_role)  // A job's is 0.
  expect allows(state => state.opt_out("bo", hour(2)), role)
  expect not allows(state => state.opt_outs.remove("cy"), role)
}

test "only the campaign system shortens or redates an opt-out" {
  role = each(0, access.marketer_role, access.sender_role)
  is_sender = role == access.sender_role
  expect allows(state => state.opt_out("di", hour(2), until: hour(5) - 1us), role) == is_sender
  expect allows(state => state.opt_outs.remove("di"), role) == is_sender
  expect allows(state => state.opt_outs.put("di", OptOut { since: hour(2) }), role) == is_sender
}

test "nobody gives an end or a new date to an opt-out that's for good" {
  role = each(0, access.marketer_role, access.sender_role)
  changed = each(OptOut { since: hour(1), until: hour(9999) }, OptOut { since: hour(2) })
  expect not allows(state => state.opt_outs.put("cy", changed), role)
}

test "anyone may begin a break, lengthen it or make it for good" {
  (id, until) = (each("bo", "di", "ed"), each(none, some(hour(6))))
  expect allows(state => state.opt_out(id, hour(2), until), access.marketer_role)
}

test "nobody in a holdout group is contacted" {
  expect not allows(state => state.policy.holdout_percent = 100)
  holds_all = for_viewers("sale", 1, holdout_percent: 100).campaign
  expect not allows(state => state.campaigns.put("sale", holds_all))
}

test "a reply stays as it is for a day" {
  (first, second) = (replies.id_of("mailer", "first"), replies.id_of("mailer", "second"))
  expect allows(state => state.replies.keep(second, "Ann was selected", hour(2)))

  // Each of these passes the wrong time.
  expect not allows(state => state.replies.keep(second, "Ann was selected", hour(2) - 1us))
  expect not allows(state => state.replies.keep(first, "Ann was selected", hour(30)))
  expect not allows(state => state.replies.remove(first, hour(30)))
}

test "opting out again sets the end, and keeps the date unless the break was over" {
  var state = State {}
  state.opt_out("ann", hour(1), until: hour(5))
  until = each(none, some(hour(6)))
  (now, since) = each((hour(5) - 1us, hour(1)), (hour(5), hour(5)))
  state.opt_out("ann", now, until)
  expect state.opt_out_at("ann", now) == OptOut { since, until }
  expect state.is_opted_out("ann", hour(6)) == (until is none)
}
