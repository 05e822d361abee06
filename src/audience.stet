// An audience is a sequence of steps, which this module looks for in a shopper's history.
//
// No single choice of events is always best: an early one leaves more to follow it, and a late one
// leaves more time for the next step. So the search keeps every time at which each step could
// have ended.
part proofs/audience

import json { Json }
import ./event { Attributes, Event, Name }
import ./period { Period }

pub type Times = Int where it >= 1

// Something that the shopper did, after the previous step and its waits were over. `within` counts
// on from then, or for the first step, back from the time of the evaluation.
pub data Step is Json {
  action: Name,
  attributes: Attributes = Map(),
  times: Times = 1,
  within: Period? = none,
  then_no: Waits = [],
}

// Something that the shopper didn't do, for a period that begins at a step's last event.
pub data Wait is Json { action: Name, attributes: Attributes = Map(), within: Period }

pub type Waits = List<Wait> where it.size <= 10

pub type Audience = List<Step> where 1 <= it.size <= 20

// For each step, the time of the event that completed it.
pub type Trail = List<Moment>

// Each step and each wait is a condition, and they're numbered from 0 as they're written. `unmet`
// has the first one that rules out every choice of events that's left. If some choice leaves all of
// a step's waits unbroken so far, `waiting` has the first that's running for the earliest of those.
pub type Finding = matched(Trail) | unmet(Size) | waiting(Size)

fn Step.counts(self, event: Event) -> Bool { event.fits(@action, @attributes) }
fn Wait.rules_out(self, event: Event) -> Bool { event.fits(@action, @attributes) }

// A step's waits run side by side.
fn Step.longest_wait(self) -> Duration {
  claim every wait in @then_no { wait.within.length() <= result }
  claim if @then_no.is_empty() {
    result == 0s
  } else {
    any wait in @then_no { wait.within.length() == result }
  }

  @then_no.map(wait => wait.within.length()).max() else 0s
}

// The position of the first wait that isn't over yet.
fn Step.running_wait(self, began: Moment, as_of: Moment) -> Size? {
  @then_no.find_where(wait => as_of - began < wait.within.length())
}

// A time at which a step could have ended, and the position of the previous step's ending that it
// follows.
type Ending { at: Moment, follows: Size = 0 }

// The wait's whole period has passed since `began`, and nothing that it rules out happened in it.
spec fn is_met(wait: Wait, step: Step, began: Moment, events: [Event], as_of: Moment) -> Bool {
  as_of - began >= wait.within.length() and is_quiet(wait, step, began, events)
}

spec fn is_quiet(wait: Wait, step: Step, began: Moment, events: [Event]) -> Bool {
  every event in events {
    if wait.rules_out(event) and 0s <= event.at - began <= wait.within.length() {
      event.at == began and step.counts(event)
    }
  }
}

spec fn happened_at(step: Step, at: Moment, events: [Event]) -> Bool {
  any event in events { event.at == at and step.counts(event) }
}

spec fn count_between(step: Step, first: Moment, last: Moment, events: [Event]) -> Int {
  events.count(event => step.counts(event) and first <= event.at <= last)
}

// Whether an event at this time can count for the step. `start` is when the previous step and its
// waits were over, and the first step has none.
spec fn is_timely(step: Step, start: Moment?, at: Moment, as_of: Moment) -> Bool {
  if at > as_of or (start is some(over) and at <= over) { return false }
  period = step.within else return true
  if start is some(since) { at - since <= period.length() } else { as_of - at <= period.length() }
}

// The step's events happened often enough and in time, and one of them was at `end`.
spec fn is_done(step: Step, start: Moment?, end: Moment, events: [Event], as_of: Moment) -> Bool {
  happened_at(step, end, events) and is_timely(step, start, end, as_of) and any first: Moment {
    is_timely(step, start, first, as_of) and count_between(step, first, end, events) >= step.times
  }
}

spec fn has_waited(step: Step, end: Moment, events: [Event], as_of: Moment) -> Bool {
  every wait in step.then_no { is_met(wait, step, end, events, as_of) }
}

spec fn start_of(steps: [Step], trail: [Moment], index: Int) -> Moment? {
  (try trail.get(index - 1)) + (try steps.get(index - 1)).longest_wait()
}

// The history fits the audience, with each step ending at its time in the trail.
pub spec fn is_match(steps: [Step], trail: [Moment], events: [Event], as_of: Moment) -> Bool {
  trail.size == steps.size and every index, step in steps {
    is_done(step, start_of(steps, trail, index), trail[index], events, as_of)
      and has_waited(step, trail[index], events, as_of)
  }
}

pub spec fn has_match(steps: [Step], events: [Event], as_of: Moment) -> Bool {
  any trail: Trail { is_match(steps, trail, events, as_of) }
}

// Finds the match that ends latest. The events may be in any order.
pub fn find(steps: [Step], events: [Event], as_of: Moment) -> Finding {
  claim if result is :matched(trail) { is_match(steps, trail, events, as_of) }

  // No match is missed, and none ends later.
  claim every other: Trail {
    if is_match(steps, other, events, as_of) {
      result is :matched(trail)
        and (steps.is_empty() or other[steps.size - 1] <= trail[steps.size - 1])
    }
  }

  var by_step = List<List<Ending>>(), condition: Size = 0
  for index, step in steps {
    invariant every done in 0..index {
      every ending in by_step[done] {
        is_done(steps[done], ending.start(steps, by_step, done), ending.at, events, as_of)
          and has_waited(steps[done], ending.at, events, as_of)
      }
    }

    // Every match passes through one of the latest endings, which is why none is missed.
    invariant if by_step.last() is some(latest) {
      is_in_order(latest) and misses_no_match(latest, steps, index - 1, events, as_of)
    }

    var endings = if index == 0 {
      first_endings(step, events, as_of)
    } else {
      next_endings(step, events, as_of, by_step[index - 1], steps[index - 1].longest_wait())
    }

    // Any match would have an ending here, so giving up misses none.
    prove misses_no_match(endings, steps, index, events, as_of)
    if endings.is_empty() { return :unmet(condition) }
    condition += 1

    for passed, wait in step.then_no {
      invariant is_in_order(endings) and misses_no_match(endings, steps, index, events, as_of)
      invariant every ending in endings {
        is_done(step, ending.start(steps, by_step, index), ending.at, events, as_of)
      }

      invariant every ending in endings {
        every done in 0..passed { is_quiet(step.then_no[done], step, ending.at, events) }
      }

      endings = unbroken(endings, step, wait, events)
      if endings.is_empty() { return :unmet(condition + passed) }
    }

    // If a wait is still running for the earliest ending, it is for the later ones too.
    if step.running_wait(endings[0].at, as_of) is some(running) {
      return :waiting(condition + running)
    }

    endings.retain(ending => step.running_wait(ending.at, as_of) is none)
    condition += step.then_no.size
    by_step.push(endings)
  }

  :matched(latest_trail(by_step))
}

// Earliest first.
fn times_where(events: [Event], is_wanted: fn(Event) -> Bool) -> List<Moment> {
  claim result.is_sorted()
  claim is_permutation(result, events.filter(is_wanted).map(event => event.at))
  claim every event in events {
    if is_wanted(event) { result.has(event.at) }
  }

  claim every at in result {
    any event in events { event.at == at and is_wanted(event) }
  }

  var times = List<Moment>()
  for done, event in events {
    invariant times == events[..done].filter(is_wanted).map(each => each.at)

    if is_wanted(event) { times.push(event.at) }
  }

  times.sort()
  times
}

fn first_endings(step: Step, events: [Event], as_of: Moment) -> List<Ending> {
  claim every ending in result { is_done(step, none, ending.at, events, as_of) }
  claim is_in_order(result)
  claim every end: Moment {
    if is_done(step, none, end, events, as_of) { has_ending(result, end) }
  }

  var endings = List<Ending>()
  found = step.runs_in(events, as_of)
  for done, (first, last) in found {
    invariant every run in found[..done] {
      if step.is_in_time(as_of - run.0) { has_ending(endings, run.1) }
    }

    if step.is_in_time(as_of - first) { endings.push(Ending { at: last }) }
  }

  endings
}

fn next_endings(
  step: Step,
  events: [Event],
  as_of: Moment,
  previous: [Ending],
  pause: Duration,
) -> List<Ending> {
  proved require pause >= 0s, is_in_order(previous)

  claim is_in_order(result)
  claim every earlier in previous {
    every end: Moment {
      if is_done(step, earlier.at + pause, end, events, as_of) { has_ending(result, end) }
    }
  }

  claim every ending in result {
    ending.follows < previous.size
      and is_done(step, previous[ending.follows].at + pause, ending.at, events, as_of)
  }

  var endings = List<Ending>()
  found = step.runs_in(events, as_of)
  for done, (first, last) in found {
    invariant is_in_order(endings) and every ending in endings {
      every run in found[done..] { ending.at <= run.1 }
    }

    invariant every run in found[..done] {
      every earlier in previous {
        if run.0 - earlier.at > pause and step.is_in_time(run.1 - earlier.at - pause) {
          has_ending(endings, run.1)
        }
      }
    }

    // Of the endings that are over before this run begins, the latest leaves it the most time.
    over = previous.partition_point(ending => first - ending.at > pause)
    follows = Size.of(over - 1) else continue
    if step.is_in_time(last - previous[follows].at - pause) {
      endings.push(Ending { at: last, follows })
    }
  }

  endings
}

// Keeps the endings after which nothing that the wait rules out has happened.
fn unbroken(endings: [Ending], step: Step, wait: Wait, events: [Event]) -> List<Ending> {
  claim every ending in result {
    endings.has(ending) and is_quiet(wait, step, ending.at, events)
  }

  claim every ending in endings {
    if is_quiet(wait, step, ending.at, events) { result.has(ending) }
  }

  claim if is_in_order(endings) { is_in_order(result) }

  // An event at the very time of the step may have come after it, so it breaks the wait. The step's
  // own events don't, or "bought, and then bought nothing" could never be met.
  own = times_where(events, event => wait.rules_out(event) and step.counts(event))
  others = times_where(events, event => wait.rules_out(event) and not step.counts(event))
  endings.filter(ending => {
    next_own = own.get(own.partition_point(at => at <= ending.at))
    next_other = others.get(others.partition_point(at => at < ending.at))
    wait.ends_before(next_own, ending.at) and wait.ends_before(next_other, ending.at)
  })
}

fn Wait.ends_before(self, next: Moment?, began: Moment) -> Bool {
  if next is some(at) { at - began > @within.length() } else { true }
}

fn Step.runs_in(self, events: [Event], as_of: Moment) -> List<(Moment, Moment)> {
  claim every (first, last) in result {
    happened_at(self, last, events)
      and first <= last <= as_of
      and count_between(self, first, last, events) >= @times
  }

  claim are_in_order(result)
  claim every first: Moment {
    every last: Moment {
      if last <= as_of
          and happened_at(self, last, events)
          and count_between(self, first, last, events) >= @times {
        has_run(result, first, last)
      }
    }
  }

  times = times_where(events, event => event.at <= as_of and @counts(event))
  prove every first: Moment {
    every last: Moment {
      if last <= as_of {
        times.count(at => first <= at <= last) == count_between(self, first, last, events)
      }
    }
  }

  runs(times, @times)
}

// The first and last times of each run of `length` neighbors. Where several runs end at the same
// time, this keeps only the one that starts latest.
fn runs(times: [Moment], length: Times) -> List<(Moment, Moment)> {
  proved require times.is_sorted()

  claim every (first, last) in result {
    times.has(last) and first <= last and times.count(at => first <= at <= last) >= length
  }

  claim are_in_order(result)
  claim every first: Moment {
    every last in times {
      if times.count(at => first <= at <= last) >= length { has_run(result, first, last) }
    }
  }

  var found = List<(Moment, Moment)>()
  for index, last in times {
    invariant are_in_order(found) and every run in found {
      every at in times[index..] { run.1 <= at }
    }

    invariant every first: Moment {
      every end in times[..index] {
        if times.get(index) != end and times.count(at => first <= at <= end) >= length {
          has_run(found, first, end)
        }
      }
    }

    prove every first: Moment {
      if times.get(index + 1) != last and times.count(at => first <= at <= last) >= length {
        index + 1 >= length and first <= times[index + 1 - length]
      }
    } by {
      neighbors_start_latest(times, first, index, length)
    }

    if index + 1 >= length and times.get(index + 1) != last {
      proof run_is_counted(times, index + 1 - length, index)
      found.push((times[index + 1 - length], last))
    }
  }

  found
}

fn Step.is_in_time(self, elapsed: Duration) -> Bool {
  if @within is some(period) { elapsed <= period.length() } else { true }
}

fn latest_trail(by_step: [List<Ending>]) -> Trail {
  claim result.size == by_step.size
  claim every index, at in result { is_linked(by_step, index, result.get(index - 1), at) }
  claim result.size > 0 and by_step[result.size - 1].last()?.at == result[result.size - 1]

  var trail = List<Moment>(), position = by_step[by_step.size - 1].size - 1
  for index in reverse 0..by_step.size {
    invariant if trail.last() is some(end) {
      by_step[by_step.size - 1].last()?.at == end
    } else {
      position == by_step[by_step.size - 1].size - 1
    }

    invariant every i in 1..trail.size { is_linked(by_step, index + i, trail[i - 1], trail[i]) }
    invariant if trail.first() is some(at) {
      is_linked(by_step, index, time_of(by_step, index - 1, position), at)
    }

    ending = by_step[index][position]
    trail.insert(0, ending.at)
    position = ending.follows
  }

  trail
}

// These are as many of the history's events as the step takes, with none shown twice. Each fits the
// step and is in time, and the last is at `end`.
spec fn shows_step(
  shown: [Event],
  step: Step,
  start: Moment?,
  end: Moment,
  events: [Event],
  as_of: Moment,
) -> Bool {
  shown.size == step.times
    and shown.last()?.at == end
    and every index in 1..shown.size { shown[index - 1].at <= shown[index].at }
    and (shown.all_distinct(event => event.id) or not events.all_distinct(event => event.id))
    and every event in shown {
      events.any(given => identical(given, event))
        and step.counts(event)
        and is_timely(step, start, event.at, as_of)
    }
}

pub spec fn shows_match(
  shown: [List<Event>],
  steps: [Step],
  trail: [Moment],
  events: [Event],
  as_of: Moment,
) -> Bool {
  shown.size == steps.size and trail.size == steps.size and every index, step in steps {
    shows_step(shown[index], step, start_of(steps, trail, index), trail[index], events, as_of)
  }
}

// The events that make up a match: a list for each step, earliest first.
pub fn matching_events(steps: [Step], events: [Event], trail: [Moment]) -> List<List<Event>> {
  require trail.size == steps.size

  claim every as_of: Moment {
    if is_match(steps, trail, events, as_of) { shows_match(result, steps, trail, events, as_of) }
  }

  List.filled_by(steps.size, index => steps[index].events_until(trail[index], events))
}

fn Step.events_until(self, end: Moment, events: [Event]) -> List<Event> {
  claim every start: Moment? {
    every as_of: Moment {
      if is_done(self, start, end, events, as_of) {
        shows_step(result, self, start, end, events, as_of)
      }
    }
  }

  var counted = events.filter(event => event.at <= end and @counts(event))
  spec unsorted = counted
  prove if events.all_distinct(event => event.id) { counted.all_distinct(event => event.id) }
  counted.sort_by(event => (event.at, event.id[..]))
  proof permutation_distinct(counted, unsorted, event => event.id)
  proof latest_events_show_step(counted, self, end, events)
  copy counted.last_items(@times)
}
