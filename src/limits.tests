import ./samples { daily, hour }

const twice_a_week = Limit { contacts: 2, per: :days(7) }

test "a contact stops counting when its period is over" {
  expect not have_room([daily], [hour(0)], hour(24) - 1us)
  expect have_room([daily], [hour(0)], hour(24))
}

test "every limit needs room" {
  expect have_room([daily, twice_a_week], [hour(0)], hour(48))
  expect not have_room([daily, twice_a_week], [hour(24), hour(0)], hour(48))
  expect have_room([], [hour(0), hour(0)], hour(0))
}

test "setting the clock back frees nothing" { expect not have_room([daily], [hour(500)], hour(0)) }
