// An audience is a sequence of steps, which this module looks for in a shopper's history.
//
// No single choice of events is always best: an early one leaves more to follow it, and a late one
// leaves more time for the next step. So the search keeps a trail for every time at which the steps
// so far could have ended.
import json { Json }
import ./event { Attributes, Event, Name }
import ./period { Period }

pub type Times = Int where it >= 1

// Something that the shopper did, after the previous step. `within` counts on from that step, or
// for the first step, back from the time of the evaluation.
pub data Step is Json {
  action: Name,
  attributes: Attributes = Map(),
  times: Times = 1,
  within: Period? = none,
}

pub type Audience = List<Step> where 1 <= it.size <= 20

// For each step, the time of the event that completed it.
pub type Trail = List<Moment>

// `unmet` has the position of the first condition that no choice of events gets past.
pub type Finding = matched(Trail) | unmet(Size)

fn Step.counts(self, event: Event) -> Bool { event.fits(@action, @attributes) }

// Finds the match that ends latest. The events may be in any order.
pub fn find(steps: [Step], events: [Event], as_of: Moment) -> Finding {
  var trails: List<Trail> = [[]]
  for index, step in steps {
    times = times_of(step, events, as_of)
    trails = if index == 0 { start(step, times, as_of) } else { extend(trails, step, times) }
    if trails.is_empty() { return :unmet(index) }
  }

  :matched(trails[trails.size - 1])
}

// When the shopper did what the step asks for, earliest first.
fn times_of(step: Step, events: [Event], as_of: Moment) -> List<Moment> {
  var times = List<Moment>()
  for event in events {
    if event.at <= as_of and step.counts(event) { times.push(event.at) }
  }

  times.sort()
  times
}

fn start(step: Step, times: [Moment], as_of: Moment) -> List<Trail> {
  var trails = List<Trail>()
  for (first, last) in runs(times, step.times) {
    if step.is_in_time(as_of - first) { trails.push([last]) }
  }

  trails
}

fn extend(trails: [Trail], step: Step, times: [Moment]) -> List<Trail> {
  var longer = List<Trail>()
  for (first, last) in runs(times, step.times) {
    // Of the trails that are over before this run begins, the latest leaves it the most time.
    over = trails.partition_point(trail => end_of(trail) < first)
    if over == 0 { continue }
    trail = trails[over - 1]
    if step.is_in_time(last - end_of(trail)) { longer.push(trail + [last]) }
  }

  longer
}

// The first and last times of each run of `length` neighbors. Where several runs end at the same
// time, this keeps only the one that starts latest.
fn runs(times: [Moment], length: Times) -> List<(Moment, Moment)> {
  var found = List<(Moment, Moment)>()
  for index, last in times {
    if index + 1 >= length and times.get(index + 1) != last {
      found.push((times[index + 1 - length], last))
    }
  }

  found
}

fn Step.is_in_time(self, elapsed: Duration) -> Bool {
  if @within is some(period) { elapsed <= period.length() } else { true }
}

fn end_of(trail: [Moment]) -> Moment { trail[trail.size - 1] }

// The events that make up a match: a list for each step, earliest first.
pub fn matching_events(steps: [Step], events: [Event], trail: [Moment]) -> List<List<Event>> {
  require trail.size == steps.size

  List.filled_by(steps.size, index => steps[index].events_until(trail[index], events))
}

fn Step.events_until(self, end: Moment, events: [Event]) -> List<Event> {
  var counted = events.filter(event => event.at <= end and @counts(event))
  counted.sort_by(event => (event.at, event.id[..]))
  copy counted.last_items(@times)
}
