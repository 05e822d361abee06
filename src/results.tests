import ./samples { history, hour }

test "enrollments on several pages are each settled by their own goal" {
  var results = Results()
  for number in 1..=300 {
    results.set_goal("c{number}", Goal { action: "purchase", within: :hours(number) })
    for id in ["an", "ann", "anna"] { results.enroll(id, "c{number}", :contacted, hour(0)) }
  }

  ann = Shopper { id: "ann", opted_out: false, events: history("purchase@150") }
  results.settle_all([ann], hour(280))
  for number in 1..=300 {
    expect results.enrollment_of("ann", "c{number}")?.status
      == if number < 150 { :not_converted } else if number <= 280 { :converted } else { :pending }
    expect results.tally_of("c{number}")?.contacted.pending == if number <= 280 { 2 } else { 3 }
  }

  // Rule 8 needs small rows, and an enrollment takes under 40 bytes.
  expect results.pages.all().values().all(page => page.enrollments.size <= 128)
}
