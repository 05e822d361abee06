// Opt-outs: how long one holds, and what a request may make of it.
part of state

// A break is an opt-out that has an end. Its row stays after that, so no job has to be on time.
pub data OptOut { since: Moment, until: Moment? = none }

pub fn OptOut.holds_at(self, now: Moment) -> Bool { now < (@until else return true) }

// Whether giving it this end would lift it for some of the time that it now covers.
pub fn OptOut.outlasts(self, end: Moment?) -> Bool {
  claim every at: Moment {
    if @holds_at(at) and not result { OptOut { ..self, until: end }.holds_at(at) }
  }

  @holds_at(end else return false)
}

pub type OptOuts = store.Table<Text, OptOut>  // by shopper

// The shopper's opt-out, unless it's a break that's over.
pub fn State.opt_out_at(self, shopper: Text, now: Moment) -> OptOut? {
  saved = try @opt_outs.get(shopper)
  if saved.holds_at(now) { saved } else { none }
}

pub fn State.is_opted_out(self, shopper: Text, now: Moment) -> Bool {
  @opt_out_at(shopper, now) is not none
}

// With no end it's for good, even during a break. Opting out again keeps the first date.
pub fn State.opt_out(edit self, shopper: Text, now: Moment, until: Moment? = none) {
  claim every at: Moment {
    @is_opted_out(shopper, at) == not (until is some(end) and end <= at)
  }

  claim @opt_outs.row(shopper)?.since == ((old self).opt_out_at(shopper, now)?.since else now)
  claim every other: Text {
    other == shopper or @opt_outs.row(other) == (old self).opt_outs.row(other)
  }

  claim identical(self, State { ..old self, opt_outs: @opt_outs })

  current = @opt_out_at(shopper, now)
  wanted = OptOut { since: current?.since else now, until }
  if current != wanted { @opt_outs.put(shopper, wanted) }
}

pub type OptOutRefusal = end_has_passed | already_for_good | would_end_sooner

// Why a caller with this role may not opt the shopper out until then. An opt-out for good is never
// refused.
pub fn State.opt_out_refusal(
  self,
  shopper: Text,
  until: Moment?,
  role: Int,
  now: Moment,
) -> OptOutRefusal? {
  end = try until
  if end <= now { return :end_has_passed }
  saved = try @opt_outs.get(shopper)
  if saved.until is none { return :already_for_good }

  // An end that's a moment away would do all that DELETE does.
  if saved.outlasts(end) and role != access.sender_role { :would_end_sooner } else { none }
}
