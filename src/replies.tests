import ./samples { hour }

// The longer ones have a character that's split between two parts.
fn body_of(letters: Int) -> Text { "a".repeat(letters) + "é" }

test "a reply is read back whole, whatever its size and whatever it replaced" {
  var replies = Replies()
  id = id_of("mailer", "monday")
  replies.keep(id, body_of(each(0, 3 * max_part_size)), hour(0))
  body = body_of(each(0, max_part_size - 2, max_part_size - 1, 300 * max_part_size - 1))
  replies.keep(id, body, hour(24))
  expect replies.get(id) == body
}

test "removing a reply leaves the others" {
  var replies = Replies()
  (first, second) = (id_of("mail", "er1"), id_of("mailer", "1"))
  for id in [first, second] { replies.keep(id, body_of(max_part_size), hour(0)) }
  replies.remove(first, hour(25))
  expect replies.get(first) is none and replies.get(second) == body_of(max_part_size)
}

test "a reply can't be replaced or removed in its first day" {
  var replies = Replies()
  id = id_of("mailer", "monday")
  replies.keep(id, "first", hour(0))
  now = each(hour(-1), hour(0), hour(24) - 1us)
  expect replies.keep(id, "second", now) fails error.Error { status: 409, .. }
  replies.remove(id, now)
  expect replies.get(id) == "first"
}

test "the rule notices any change to a reply's parts, until its day is over" {
  var before = Replies()
  id = id_of("mailer", "monday")
  before.keep(id, body_of(max_part_size), hour(0))

  var after = copy before
  if each(false, true) {
    after.parts.remove((id, each(0, 1)))
  } else {
    after.parts.put((id, each(0, 1, 2)), Part { bytes: ['x'], expires: hour(100) })
  }

  expect not after.preserves(before, hour(24) - 1us)
  expect after.preserves(before, hour(24))
}
