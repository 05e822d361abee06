// An audience is a sequence of steps, which this module looks for in a shopper's history.
//
// No single choice of events is always best: an early one leaves more to follow it, and a late one
// leaves more time for the next step. So the search keeps a trail for every time at which the steps
// so far could have ended.
import json { Json }
import ./event { Attributes, Event, Name }
import ./period { Period }

pub type Times = Int where it >= 1

// Something that the shopper did, after the previous step and its waits were over. `within` counts
// on from then, or for the first step, back from the time of the evaluation.
pub data Step is Json {
  action: Name,
  attributes: Attributes = Map(),
  times: Times = 1,
  within: Period? = none,
  then_no: Waits = [],
}

// Something that the shopper didn't do, for a period that begins at a step's last event.
pub data Wait is Json { action: Name, attributes: Attributes = Map(), within: Period }

pub type Waits = List<Wait> where it.size <= 10

pub type Audience = List<Step> where 1 <= it.size <= 20

// For each step, the time of the event that completed it.
pub type Trail = List<Moment>

// Each step and each wait is a condition, and they're numbered from 0 as they're written. `unmet`
// has the first one that no choice of events gets past. It's `waiting` instead if that's a wait
// which is unbroken so far.
pub type Finding = matched(Trail) | unmet(Size) | waiting(Size)

fn Step.counts(self, event: Event) -> Bool { event.fits(@action, @attributes) }
fn Wait.rules_out(self, event: Event) -> Bool { event.fits(@action, @attributes) }

// A step's waits run side by side.
fn Step.longest_wait(self) -> Duration { @then_no.map(wait => wait.within.length()).max() else 0s }

// Finds the match that ends latest. The events may be in any order.
pub fn find(steps: [Step], events: [Event], as_of: Moment) -> Finding {
  var trails: List<Trail> = [[]], condition: Size = 0
  for index, step in steps {
    times = times_where(events, event => event.at <= as_of and step.counts(event))
    trails = if index == 0 {
      start(step, times, as_of)
    } else {
      extend(trails, steps[index - 1].longest_wait(), step, times)
    }

    if trails.is_empty() { return :unmet(condition) }
    condition += 1

    for wait in step.then_no {
      trails = unbroken(trails, step, wait, events)
      if trails.is_empty() { return :unmet(condition) }
      trails.retain(trail => as_of - end_of(trail) >= wait.within.length())
      if trails.is_empty() { return :waiting(condition) }
      condition += 1
    }
  }

  :matched(trails[trails.size - 1])
}

// Earliest first.
fn times_where(events: [Event], is_wanted: fn(Event) -> Bool) -> List<Moment> {
  var times = List<Moment>()
  for event in events {
    if is_wanted(event) { times.push(event.at) }
  }

  times.sort()
  times
}

fn start(step: Step, times: [Moment], as_of: Moment) -> List<Trail> {
  var trails = List<Trail>()
  for (first, last) in runs(times, step.times) {
    if step.is_in_time(as_of - first) { trails.push([last]) }
  }

  trails
}

fn extend(trails: [Trail], pause: Duration, step: Step, times: [Moment]) -> List<Trail> {
  var longer = List<Trail>()
  for (first, last) in runs(times, step.times) {
    // Of the trails that are over before this run begins, the latest leaves it the most time.
    over = trails.partition_point(trail => first - end_of(trail) > pause)
    if over == 0 { continue }
    trail = trails[over - 1]
    if step.is_in_time(last - end_of(trail) - pause) { longer.push(trail + [last]) }
  }

  longer
}

// Keeps the trails after which nothing that the wait rules out has happened.
fn unbroken(take trails: List<Trail>, step: Step, wait: Wait, events: [Event]) -> List<Trail> {
  // An event at the very time of the step may have come after it, so it breaks the wait. The step's
  // own events don't, or "bought, and then bought nothing" could never be met.
  own = times_where(events, event => wait.rules_out(event) and step.counts(event))
  others = times_where(events, event => wait.rules_out(event) and not step.counts(event))
  trails.retain(trail => {
    end = end_of(trail)
    next_own = own.get(own.partition_point(at => at <= end))
    next_other = others.get(others.partition_point(at => at < end))
    wait.ends_before(next_own, end) and wait.ends_before(next_other, end)
  })

  trails
}

fn Wait.ends_before(self, next: Moment?, began: Moment) -> Bool {
  if next is some(at) { at - began > @within.length() } else { true }
}

// The first and last times of each run of `length` neighbors. Where several runs end at the same
// time, this keeps only the one that starts latest.
fn runs(times: [Moment], length: Times) -> List<(Moment, Moment)> {
  var found = List<(Moment, Moment)>()
  for index, last in times {
    if index + 1 >= length and times.get(index + 1) != last {
      found.push((times[index + 1 - length], last))
    }
  }

  found
}

fn Step.is_in_time(self, elapsed: Duration) -> Bool {
  if @within is some(period) { elapsed <= period.length() } else { true }
}

fn end_of(trail: [Moment]) -> Moment { trail[trail.size - 1] }

// The events that make up a match: a list for each step, earliest first.
pub fn matching_events(steps: [Step], events: [Event], trail: [Moment]) -> List<List<Event>> {
  require trail.size == steps.size

  List.filled_by(steps.size, index => steps[index].events_until(trail[index], events))
}

fn Step.events_until(self, end: Moment, events: [Event]) -> List<Event> {
  var counted = events.filter(event => event.at <= end and @counts(event))
  counted.sort_by(event => (event.at, event.id[..]))
  copy counted.last_items(@times)
}
