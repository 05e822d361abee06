// Each group is given as how many converted, out of how many settled.
fn lift(contacted: (Int, Int), held_out: (Int, Int)) -> Int? {
  tally = Tally {
    contacted: counts_of(contacted),
    held_out: counts_of(held_out),
    retailer_held_out: counts_of((3, 4)),
  }

  tally.lift_per_10000()
}

fn counts_of(share: (Int, Int)) -> Counts {
  Counts { pending: 9, converted: share.0, not_converted: share.1 - share.0 }
}

expect lift((0, 0), (1, 2)) is none and lift((1, 2), (0, 0)) is none
expect lift((1, 32), (0, 1)) == 313 and lift((0, 1), (1, 32)) == -313
expect lift((2, 3), (1, 3)) == 3_333  // Rounding each share would give 3,334.
expect lift((4_000_000_000, 4_000_000_000), (0, 4_000_000_000)) == 10_000
