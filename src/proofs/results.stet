// The terms in which the claims about results are stated.
part of results

pub spec fn Results.goal(self, campaign: Text) -> Goal? {
  stored = try @goals.row(campaign)
  stored.value
}

pub spec fn Results.enrolled(self, shopper: Text, campaign: Text) -> Enrollment? {
  number = try @numbers.row(campaign)
  page = try @pages.row((shopper, number / campaigns_per_page))
  page.enrollments.get(number)
}

pub spec fn Results.has_contact(self, campaign: Text) -> Bool {
  @campaigns_with_contacts.row(campaign) is not none
}

// How many shoppers are enrolled in the campaign with this group and status. A shopper has just one
// page on which the campaign can be.
spec fn Results.headcount(self, campaign: Text, group: Group, status: Status) -> Int {
  number = @numbers.row(campaign) else return 0
  @pages.sum(page => page.count(number, group, status))
}

spec fn Page.count(self, number: Number, group: Group, status: Status) -> Int {
  enrolled = @enrollments.get(number) else return 0
  if enrolled.group == group and enrolled.status == status { 1 } else { 0 }
}

spec fn Results.counted(self, number: Number, group: Group, status: Status) -> Int {
  comparison = @comparisons.row(number) else return 0
  comparison.tally.count(group, status)
}

// The tables agree with each other.
pub spec fn Results.is_valid(self) -> Bool {
  opaque

  every campaign: Text {
    if @numbers.row(campaign) is some(number) {
      @comparisons.row(number)?.campaign == campaign and @goals.row(campaign) is not none
    }
  }
    and every key: PageKey {
      every number: Number {
        if @pages.row(key) is some(page) and page.enrollments.has(number) {
          key.1 == number / campaigns_per_page and @comparisons.row(number) is not none
        }
      }
    }
    and every number: Number {
      every group: Group {
        every status: Status {
          @counted(number, group, status) == @pages.sum(page => page.count(number, group, status))
        }
      }
    }
}

// Rules 11 and 14, for any change. An enrollment begins as pending, dated now. It's never lost, its
// goal stays the same, and only a pending status can change.
pub spec fn Results.preserves(self, before: Results, now: Moment) -> Bool {
  opaque

  every shopper: Text {
    every campaign: Text {
      match (before.enrolled(shopper, campaign), @enrolled(shopper, campaign)) {
        (none, none) => true
        (none, some(new)) => new.status is :pending and new.enrolled_at == now
        (some(_), none) => false
        (some(was), some(kept)) => kept.group == was.group
          and kept.enrolled_at == was.enrolled_at
          and (was.status is :pending or kept.status == was.status)
          and @still_has_goal(before, campaign)
      }
    }
  }
}

// The campaign had a goal before, and has one that means the same now.
spec fn Results.still_has_goal(self, before: Results, campaign: Text) -> Bool {
  before.goal(campaign) is some(was)
    and @goal(campaign) is some(kept)
    and kept.action == was.action
    and kept.attributes == was.attributes
    and kept.within.length() == was.within.length()
}

// It still has its goal, or still has none.
pub spec fn Results.is_goal_unchanged(self, before: Results, campaign: Text) -> Bool {
  @still_has_goal(before, campaign) or (before.goal(campaign) is none and @goal(campaign) is none)
}

// A new server starts like this, and so does data from before there were goals.
pub proof fn new_results_are_valid() { claim Results().is_valid() }

// What a saved batch does. Its shoppers' enrollments are what their histories make of them, and a
// line adds one where there was none. Nobody else's has changed, and nor has a goal.
pub spec fn Results.records(
  self,
  before: Results,
  shoppers: [Shopper],
  lines: [Line],
  retailer_percent: Percent,
  as_of: Moment,
  now: Moment,
) -> Bool {
  opaque

  identical(@goals, before.goals)
    and lines.size == shoppers.size
    and every index, shopper in shoppers {
      every campaign: Text {
        @enrolled(shopper.id, campaign)
          == (before.settled(shopper, campaign, as_of)
            else before.fresh(lines[index], campaign, retailer_percent, now))
      }
    }
    and @changes_only(before, shoppers)
}

spec fn Results.changes_only(self, before: Results, shoppers: [Shopper]) -> Bool {
  every id: Text {
    every campaign: Text {
      @enrolled(id, campaign) == before.enrolled(id, campaign)
        or any shopper in shoppers { shopper.id == id }
    }
  }
}

// Each line's shopper is enrolled in its campaign, if that has a goal and they weren't already.
// Nobody else is, and no enrollment has changed.
spec fn Results.enrolls(
  self,
  before: Results,
  lines: [Line],
  retailer_percent: Percent,
  now: Moment,
) -> Bool {
  every line in lines {
    every campaign: Text {
      @enrolled(line.shopper, campaign)
        == (before.enrolled(line.shopper, campaign)
          else before.fresh(line, campaign, retailer_percent, now))
    }
  }
    and every id: Text {
      every campaign: Text {
        @enrolled(id, campaign) == before.enrolled(id, campaign)
          or any line in lines { line.shopper == id }
      }
    }
}

// The enrollment that a line makes in this campaign, if it's the shopper's first.
spec fn Results.fresh(
  self,
  line: Line,
  campaign: Text,
  retailer_percent: Percent,
  now: Moment,
) -> Enrollment? {
  if @goal(campaign) is none or (line.campaign else line.held_out_of) != campaign { return none }
  group: Group = if line.campaign is not none {
    :contacted
  } else if holdout.is_member(holdout.retailer_group, retailer_percent, line.shopper) {
    :retailer_held_out
  } else {
    :held_out
  }

  Enrollment { group, enrolled_at: now, status: :pending }
}

// Each of these shoppers' enrollments is what their history makes of it, and no other has changed.
spec fn Results.settles(self, before: Results, shoppers: [Shopper], as_of: Moment) -> Bool {
  every shopper in shoppers {
    every campaign: Text {
      @enrolled(shopper.id, campaign) == before.settled(shopper, campaign, as_of)
    }
  } and @changes_only(before, shoppers)
}

spec fn Results.settled(self, shopper: Shopper, campaign: Text, as_of: Moment) -> Enrollment? {
  after_history(@enrolled(shopper.id, campaign), @goal(campaign), shopper.events, as_of)
}

spec fn after_history(
  was: Enrollment?,
  fixed: Goal?,
  events: [Event],
  as_of: Moment,
) -> Enrollment? {
  enrolled = try was
  if enrolled.status is not :pending { return enrolled }
  Enrollment { ..enrolled, status: (try fixed).status_of(enrolled.enrolled_at, events, as_of) }
}

spec fn Results.settles_page(self, was: Page, saved: Page, events: [Event], as_of: Moment) -> Bool {
  every campaign: Text {
    if @numbers.row(campaign) is some(number) {
      saved.enrollments.get(number)
        == after_history(was.enrollments.get(number), @goal(campaign), events, as_of)
    }
  }
}
