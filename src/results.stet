// Campaigns' goals, and who was enrolled to measure them. Goals are kept here and not in their
// campaigns, since they can outlast them, and no decision may depend on one.
part proofs/results

import error
import server/store
import ./batch { Shopper }
import ./enrollment { Enrollment, Group, Status, Tally }
import ./event { Event }
import ./goal { Goal }
import ./holdout { Percent }
import ./report { Line }

// A campaign gets a number at its first enrollment, which takes less room than its id.
type Number = Int
data Comparison { campaign: Text, tally: Tally = Tally {} }

// One shopper's enrollments in a run of campaigns. A batch may settle many for each shopper, and a
// row for each would take too long to save. One row for them all could grow too large.
data Page { enrollments: Map<Number, Enrollment> = Map() }
type PageKey = (Text, Int)

// Saved pages are found by this, so it can't change.
const campaigns_per_page = 128

fn page_key(shopper: Text, number: Number) -> PageKey { (shopper, number / campaigns_per_page) }

// The row of a table that only lists its keys.
data Noted {}

pub type Results {
  // By campaign. A goal may be too large for a row on disk, or for a batch to save again.
  goals: store.Table<Text, Frozen<Goal>> = store.Table(),
  numbers: store.Table<Text, Number> = store.Table(),
  comparisons: store.Table<Number, Comparison> = store.Table(),
  pages: store.Table<PageKey, Page, store.OnDisk> = store.Table(),

  // Contacts themselves can only be found by shopper.
  campaigns_with_contacts: store.Table<Text, Noted> = store.Table(),
}

pub Results is store.Tables { campaigns_with_contacts as "contacted" }

pub fn Results.new() -> Results { Results {} }

pub fn Results.goal_of(self, campaign: Text) -> Goal? {
  @goals.get(campaign).map(stored => stored.value)
}

// A goal that came after a contact would enroll those who were held out, but not those whom the
// contact had put at a limit.
fn Results.is_goal_fixed(self, campaign: Text) -> Bool {
  @campaigns_with_contacts.has(campaign) or @numbers.has(campaign)
}

pub fn Results.set_goal(edit self, campaign: Text, wanted: Goal?) {
  is_same = match (@goal_of(campaign), wanted) {
    (some(current), some(other)) => other.is_same_as(current)
    (current, other) => current is none and other is none
  }

  if @is_goal_fixed(campaign) and not is_same {
    fail error.conflict(
      "Shoppers were contacted or enrolled, so another goal takes a new id.",
      code: "goal_fixed",
    )
  }

  match wanted {
    some(new) => @goals.put(campaign, Frozen.of(new))
    none => @goals.remove(campaign)
  }
}

pub fn Results.drop_goal_unless_fixed(edit self, campaign: Text) {
  if not @is_goal_fixed(campaign) { @goals.remove(campaign) }
}

pub fn Results.note_contacts(edit self, campaigns: [Text]) {
  claim identical(self, Results { ..old self, campaigns_with_contacts: @campaigns_with_contacts })
  claim every campaign: Text {
    @has_contact(campaign) == ((old self).has_contact(campaign) or campaigns.has(campaign))
  }

  for campaign in campaigns {
    if not @campaigns_with_contacts.has(campaign) {
      @campaigns_with_contacts.insert(campaign, Noted {})
    }
  }
}

pub fn Results.tally_of(self, campaign: Text) -> Tally? {
  claim (result is none) == (@goal(campaign) is none)
  claim if @is_valid() and result is some(tally) {
    every group: Group {
      every status: Status {
        tally.count(group, status) == @headcount(campaign, group, status)
      }
    }
  }

  if not @goals.has(campaign) { return none }
  number = @numbers.get(campaign) else return Tally {}
  @comparison(number).tally
}

pub fn Results.enrollment_of(self, shopper: Text, campaign: Text) -> Enrollment? {
  claim result == @enrolled(shopper, campaign)

  number = try @numbers.get(campaign)
  (try @pages.get(page_key(shopper, number))).enrollments.get(number)
}

// Settles a batch's shoppers, and then enrolls them. There's a line for each, in the same order.
pub fn Results.record(
  edit self,
  shoppers: [Shopper],
  lines: [Line],
  retailer_percent: Percent,
  as_of: Moment,
  now: Moment,
) {
  proved require shoppers.all_distinct(shopper => shopper.id) and lines.size == shoppers.size
  proved require every index, shopper in shoppers { lines[index].shopper == shopper.id }

  claim if (old self).is_valid() { @is_valid() and @preserves(old self, now) }
  claim if (old self).is_valid() {
    @records(old self, shoppers, lines, retailer_percent, as_of, now)
  }

  claim every campaign: Text {
    @has_contact(campaign)
      == ((old self).has_contact(campaign) or lines.any(line => line.campaign == campaign))
  }

  @note_contacts(lines.filter_map(line => line.campaign))
  @settle_all(shoppers, as_of)
  @enroll_all(lines, retailer_percent, now)
}

// Enrolls those whom a batch selected or held out.
fn Results.enroll_all(edit self, lines: [Line], retailer_percent: Percent, now: Moment) {
  claim identical(@goals, old @goals)
  claim if (old self).is_valid() { @is_valid() }
  claim if (old self).is_valid() and lines.all_distinct(line => line.shopper) {
    @enrolls(old self, lines, retailer_percent, now)
  }

  for done, line in lines {
    invariant if (old self).is_valid() { @is_valid() }
    invariant if (old self).is_valid() and lines.all_distinct(one => one.shopper) {
      @enrolls(old self, lines[..done], retailer_percent, now)
    }

    campaign = line.campaign else line.held_out_of else continue
    @enroll(line.shopper, campaign, group_of(line, retailer_percent), now)
  }
}

fn group_of(line: Line, retailer_percent: Percent) -> Group {
  if line.campaign is not none { return :contacted }
  is_retailers = holdout.is_member(holdout.retailer_group, retailer_percent, line.shopper)
  if is_retailers { :retailer_held_out } else { :held_out }
}

fn Results.enroll(edit self, shopper: Text, campaign: Text, group: Group, now: Moment) {
  claim identical(@goals, old @goals)
  claim if (old self).is_valid() { @is_valid() }
  claim if (old self).is_valid() {
    every id: Text {
      every other: Text {
        was = (old self).enrolled(id, other)
        if was is none and id == shopper and other == campaign and @goal(campaign) is not none {
          @enrolled(id, other) == Enrollment { group, enrolled_at: now, status: :pending }
        } else {
          @enrolled(id, other) == was
        }
      }
    }
  }

  if not @goals.has(campaign) { return }
  number = @numbers.get(campaign) else @begin_comparison(campaign)
  key = page_key(shopper, number)
  var page = @pages.get(key) else Page {}
  if page.enrollments.has(number) { return }
  page.enrollments[number] = Enrollment { group, enrolled_at: now, status: :pending }
  @pages.put(key, page)

  var comparison = @comparison(number)
  comparison.tally.add(group, :pending, 1)
  @comparisons.put(number, comparison)
}

fn Results.begin_comparison(edit self, campaign: Text) -> Number {
  number = @comparisons.size()
  @numbers.insert(campaign, number)
  @comparisons.insert(number, Comparison { campaign })
  number
}

fn Results.comparison(self, number: Number) -> Comparison {
  @comparisons.get(number) else panic("a comparison is never removed")
}

// Settles each of these shoppers' pending enrollments whose window has ended by `as_of`.
fn Results.settle_all(edit self, shoppers: [Shopper], as_of: Moment) {
  claim identical(@goals, old @goals)
  claim if (old self).is_valid() { @is_valid() }
  claim if (old self).is_valid() and shoppers.all_distinct(shopper => shopper.id) {
    @settles(old self, shoppers, as_of)
  }

  // The walks would slow a batch by a tenth, even with no pages to find.
  if @comparisons.size() == 0 { return }

  for done, shopper in shoppers {
    invariant if (old self).is_valid() { @is_valid() }
    invariant if (old self).is_valid() and shoppers.all_distinct(one => one.id) {
      @settles(old self, shoppers[..done], as_of)
    }

    @settle(shopper, as_of)
  }
}

fn Results.settle(edit self, shopper: Shopper, as_of: Moment) {
  claim identical(@goals, old @goals)
  claim if (old self).is_valid() { @is_valid() }
  claim if (old self).is_valid() {
    every id: Text {
      every campaign: Text {
        @enrolled(id, campaign)
          == if id == shopper.id {
            (old self).settled(shopper, campaign, as_of)
          } else {
            (old self).enrolled(id, campaign)
          }
      }
    }
  }

  rows = @pages.all().under(shopper.id).to_list()
  for done, (key, page) in rows {
    invariant if (old self).is_valid() { @is_valid() }
    invariant every other: PageKey {
      identical(@pages.row(other), (old self).pages.row(other))
        or rows[..done].any(row => row.0 == other)
    }

    invariant if (old self).is_valid() {
      every row in rows[..done] {
        @pages.row(row.0) is some(saved)
          and (old self).settles_page(row.1, saved, shopper.events, as_of)
      }
    }

    @settle_page(key, page, shopper.events, as_of)
  }
}

fn Results.settle_page(edit self, key: PageKey, page: Page, events: [Event], as_of: Moment) {
  proved require identical(@pages.row(key), some(page))

  claim identical(@goals, old @goals) and identical(@numbers, old @numbers)
  claim every other: PageKey {
    other == key or identical(@pages.row(other), (old self).pages.row(other))
  }

  claim if (old self).is_valid() { @is_valid() }
  claim if (old self).is_valid() {
    @pages.row(key) is some(saved) and (old self).settles_page(page, saved, events, as_of)
  }

  var settled = copy page
  for number, enrolled in page.enrollments {
    invariant identical(self, Results { ..old self, comparisons: @comparisons })
    invariant every other: Number {
      @comparisons.row(other)?.campaign == (old self).comparisons.row(other)?.campaign
    }

    invariant every other: Number {
      if _rest.has(other) {
        settled.enrollments.get(other) == page.enrollments.get(other)
      }
    }

    invariant every other: Number {
      settled.enrollments.has(other) == page.enrollments.has(other)
    }

    invariant if (old self).is_valid() {
      every campaign: Text {
        if @numbers.row(campaign) is some(other) and not _rest.has(other) {
          settled.enrollments.get(other)
            == after_history(page.enrollments.get(other), @goal(campaign), events, as_of)
        }
      }
    }

    invariant every other: Number {
      every group: Group {
        every status: Status {
          @counted(other, group, status) - (old self).counted(other, group, status)
            == settled.count(other, group, status) - page.count(other, group, status)
        }
      }
    }

    if enrolled.status is not :pending { continue }
    var comparison = @comparison(number)
    fixed = @goals.get(comparison.campaign) else panic("a goal outlasts its enrollments")
    status = fixed.status_of(enrolled.enrolled_at, events, as_of)
    if status is :pending { continue }

    settled.enrollments[number] = Enrollment { ..enrolled, status }
    comparison.tally.add(enrolled.group, :pending, -1)
    comparison.tally.add(enrolled.group, status, 1)
    @comparisons.put(number, comparison)
  }

  if settled != page { @pages.put(key, settled) }
}
