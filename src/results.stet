// Campaigns' goals, and who was enrolled to measure them. Goals are kept here and not in their
// campaigns, since they can outlast them, and no decision may depend on one.
import error
import server/store
import ./batch { Shopper }
import ./enrollment { Enrollment, Group, Tally }
import ./event { Event }
import ./goal { Goal }
import ./holdout { Percent }
import ./report { Line }

pub type Results {
  // By campaign. A goal may be too large for a row on disk.
  pub readonly goals: store.Table<Text, Frozen<Goal>> = store.Table(),

  // By shopper and campaign.
  pub readonly enrollments: store.Table<(Text, Text), Enrollment, store.OnDisk> = store.Table(),

  // The pending enrollments, by shopper, their window's end and campaign. So a batch reads only
  // those that it settles.
  windows: store.Table<(Text, Moment, Text), (), store.OnDisk> = store.Table(),

  // The counts of each campaign that has any enrollments, so that showing them reads only one row.
  tallies: store.Table<Text, Tally> = store.Table(),
}

pub Results is store.Tables

pub fn Results.new() -> Results { Results {} }

pub fn Results.goal_of(self, campaign: Text) -> Goal? {
  @goals.get(campaign).map(stored => stored.value)
}

pub fn Results.set_goal(edit self, campaign: Text, wanted: Goal?) {
  if @tallies.has(campaign) and @goal_of(campaign) is some(fixed) {
    if not (wanted is some(other) and other.is_same_as(fixed)) {
      fail error.conflict("Shoppers are enrolled, so the goal can't change.", code: "goal_fixed")
    }
  }

  match wanted {
    some(new) => @goals.put(campaign, Frozen.of(new))
    none => @goals.remove(campaign)
  }
}

pub fn Results.drop_goal_unless_fixed(edit self, campaign: Text) {
  if not @tallies.has(campaign) { @goals.remove(campaign) }
}

pub fn Results.tally_of(self, campaign: Text) -> Tally? {
  if not @goals.has(campaign) { return none }
  @tallies.get(campaign) else Tally {}
}

// Enrolls those whom a batch selected or held out.
pub fn Results.enroll_all(edit self, lines: [Line], retailer_percent: Percent, now: Moment) {
  for line in lines {
    campaign = line.campaign else line.held_out_of else continue
    @enroll(line.shopper, campaign, group_of(line, retailer_percent), now)
  }
}

fn group_of(line: Line, retailer_percent: Percent) -> Group {
  if line.campaign is not none { return :contacted }
  is_retailers = holdout.is_member(holdout.retailer_group, retailer_percent, line.shopper)
  if is_retailers { :retailer_held_out } else { :held_out }
}

fn Results.enroll(edit self, shopper: Text, campaign: Text, group: Group, now: Moment) {
  length = @goals.read(campaign, stored => stored.within.length()) else return
  if @enrollments.has((shopper, campaign)) { return }
  @enrollments.insert((shopper, campaign), Enrollment { group, enrolled_at: now, status: :pending })
  @windows.put((shopper, now + length, campaign), ())

  var tally = @tallies.get(campaign) else Tally {}
  tally.add(group, :pending, 1)
  @tallies.put(campaign, tally)
}

// Settles each of these shoppers' pending enrollments whose window has ended by `as_of`.
pub fn Results.settle_all(edit self, shoppers: [Shopper], as_of: Moment) {
  for shopper in shoppers {
    for window in @windows.all().under(shopper.id).through((shopper.id, as_of)).keys() {
      @settle(window, shopper.events)
    }
  }
}

fn Results.settle(edit self, window: (Text, Moment, Text), events: [Event]) {
  (shopper, _, campaign) = window
  fixed = @goals.get(campaign) else panic("a goal outlasts its enrollments")
  var enrolled = @enrollments.get((shopper, campaign)) else panic("a window has an enrollment")
  enrolled.status = if fixed.is_met(enrolled.enrolled_at, events) {
    :converted
  } else {
    :not_converted
  }

  @enrollments.put((shopper, campaign), enrolled)
  @windows.remove(window)

  var tally = @tallies.get(campaign) else panic("an enrollment is counted")
  tally.add(enrolled.group, :pending, -1)
  tally.add(enrolled.group, enrolled.status, 1)
  @tallies.put(campaign, tally)
}
