// A shopper's part in a campaign's comparison, and the counts of all who take part.
import json { Json }

pub type Group = contacted | held_out | retailer_held_out
pub type Status = pending | converted | not_converted
pub data Enrollment is Json { group: Group, enrolled_at: Moment, status: Status }

pub data Counts { pending: Int = 0, converted: Int = 0, not_converted: Int = 0 }

pub data Tally is Json {
  contacted: Counts = Counts {},
  held_out: Counts = Counts {},
  retailer_held_out: Counts = Counts {},
}

fn Counts.add(edit self, status: Status, amount: Int) {
  match status {
    :pending => @pending += amount
    :converted => @converted += amount
    :not_converted => @not_converted += amount
  }
}

pub spec fn Tally.count(self, group: Group, status: Status) -> Int {
  counts = match group {
    :contacted => @contacted
    :held_out => @held_out
    :retailer_held_out => @retailer_held_out
  }

  match status {
    :pending => counts.pending
    :converted => counts.converted
    :not_converted => counts.not_converted
  }
}

pub fn Tally.add(edit self, group: Group, status: Status, amount: Int) {
  match group {
    :contacted => @contacted.add(status, amount)
    :held_out => @held_out.add(status, amount)
    :retailer_held_out => @retailer_held_out.add(status, amount)
  }
}

fn Counts.settled(self) -> Int { @converted + @not_converted }

// The retailer's group stays out of this, since they miss every other campaign too.
pub fn Tally.lift_per_10000(self) -> Int? {
  spec reached = @contacted.converted + @contacted.not_converted
  spec spared = @held_out.converted + @held_out.not_converted
  claim (result is none) == (reached == 0 or spared == 0)
  claim if result is some(lift) and reached > 0 and spared > 0 {
    is_rounded(
      lift,
      10_000 * (@contacted.converted * spared - @held_out.converted * reached),
      reached * spared,
    )
  }

  (contacted, held_out) = (i128(@contacted.settled()), i128(@held_out.settled()))
  if contacted == 0 or held_out == 0 { return none }
  gain = @contacted.converted * held_out - @held_out.converted * contacted
  Int((10_000 * gain).div_round(contacted * held_out, :half_up) else panic("neither is 0"))
}

// `whole` is the nearest to `top / bottom`, and a half goes away from zero.
spec fn is_rounded(whole: Int, top: Int, bottom: Int) -> Bool {
  excess = 2 * (whole * bottom - top)
  if top >= 0 { -bottom < excess <= bottom } else { -bottom <= excess < bottom }
}
