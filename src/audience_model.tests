// Compares the search with a model that tries every way of choosing events. The model counts in
// whole hours, and shares no code with the search.
import random
import ./audience { Step, Wait }
import ./event { Event }
import ./samples { hour }

data Deed { action: Int, hour: Int }
data Absence { action: Int, hours: Int }
data Rule { action: Int, times: Int, hours: Int?, absences: List<Absence> }
data World { rules: List<Rule>, deeds: List<Deed>, now: Int }

// For each rule so far, the positions of the deeds that were chosen for it.
type Choice = List<List<Int>>

// Every way to choose `size` of the numbers below `end`.
fn subsets(end: Int, size: Int) -> List<List<Int>> {
  if size == 0 { return [[]] }
  if end == 0 { return [] }
  subsets(end - 1, size) + subsets(end - 1, size - 1).map(subset => subset + [end - 1])
}

fn World.last_hour(self, chosen: [Int]) -> Int {
  chosen.map(position => @deeds[position].hour).max() else panic("a rule takes at least one deed")
}

fn World.may_follow(self, earlier: Choice, deed: Deed) -> Bool {
  rule = @rules[earlier.size]
  if deed.action != rule.action or deed.hour > @now { return false }
  allowed = rule.hours else Int.max_value()
  previous = earlier.last() else return @now - deed.hour <= allowed
  waited = @rules[earlier.size - 1].absences.map(absence => absence.hours).max() else 0
  0 < deed.hour - (@last_hour(previous) + waited) <= allowed
}

fn World.is_broken(self, rule: Rule, absence: Absence, began: Int) -> Bool {
  first = if absence.action == rule.action { began + 1 } else { began }
  @deeds.any(deed => deed.action == absence.action and first <= deed.hour <= began + absence.hours)
}

fn World.keeps_all(self, rule: Rule, absences: [Absence], chosen: [Int]) -> Bool {
  not absences.any(absence => @is_broken(rule, absence, @last_hour(chosen)))
}

fn World.first_running(self, rule: Rule, chosen: [Int]) -> Int? {
  rule.absences.find_where(absence => @now < @last_hour(chosen) + absence.hours)
}

type Answer = choices(List<Choice>) | unmet(Int) | waiting(Int)

fn World.answer(self) -> Answer {
  var choices: List<Choice> = [[]], passed = 0
  for index, rule in @rules {
    choices = choices.flat_map(earlier => {
      subsets(@deeds.size, rule.times)
        .filter(chosen => chosen.all(position => @may_follow(earlier, @deeds[position])))
        .map(chosen => earlier + [chosen])
    })

    if choices.is_empty() { return :unmet(passed) }
    passed += 1
    for last in 0..rule.absences.size {
      listed = rule.absences[..=last]
      if not choices.any(choice => @keeps_all(rule, listed, choice[index])) {
        return :unmet(passed + last)
      }
    }

    quiet = choices.filter(choice => @keeps_all(rule, rule.absences, choice[index]))
    choices = quiet.filter(choice => @first_running(rule, choice[index]) is none)
    if choices.is_empty() {
      earliest = quiet.min_by(choice => @last_hour(choice[index])) else panic("there are some")
      return :waiting(passed + (@first_running(rule, earliest[index]) else panic("one is")))
    }

    passed += rule.absences.size
  }

  :choices(choices)
}

// With few actions and hours, ties and events at the very end of a period are common.
fn random_world(edit rng: random.Rng) -> World {
  rules = List.filled_by(1 + rng.below(3), _ => Rule {
    action: rng.below(2),
    times: 1 + rng.below(2),
    hours: if rng.below(2) == 0 { none } else { 1 + rng.below(16) },
    absences: List.filled_by(rng.below(3), _ => Absence {
      action: rng.below(3),
      hours: 1 + rng.below(3),
    }),
  })

  deeds = List.filled_by(rng.below(14), _ => Deed { action: rng.below(3), hour: rng.below(20) })
  World { rules, deeds, now: 14 + rng.below(8) }
}

// Here each step has several waits, which are often broken or still running.
fn waiting_world(edit rng: random.Rng) -> World {
  rules = List.filled_by(1 + rng.below(2), _ => Rule {
    action: 0,
    times: 1,
    hours: none,
    absences: List.filled_by(2 + rng.below(3), _ => Absence {
      action: rng.below(5),
      hours: 1 + rng.below(6),
    }),
  })

  deeds = List.filled_by(rng.below(10), _ => Deed {
    action: max(rng.below(8) - 3, 0),
    hour: rng.below(16),
  })

  World { rules, deeds, now: 10 + rng.below(8) }
}

fn Rule.step(self) -> Step {
  Step {
    action: "{@action}",
    times: @times,
    within: if @hours is some(count) { :hours(count) } else { none },
    then_no: @absences.map(absence => Wait {
      action: "{absence.action}",
      within: :hours(absence.hours),
    }),
  }
}

// An event's id is its deed's position.
fn World.events(self) -> List<Event> {
  List.filled_by(@deeds.size, at => Event {
    id: "{at}",
    action: "{@deeds[at].action}",
    at: hour(@deeds[at].hour),
  })
}

fn positions(events: [Event]) -> List<Int> {
  events.map(event => event.id.to_int() else panic("an id is a position")).sorted()
}

test "the search agrees with trying every choice of events" {
  var rng = random.new(1), long_matches = 0
  for round in 0..25_000 {
    world = if round < 20_000 { random_world(edit rng) } else { waiting_world(edit rng) }
    (steps, events) = (world.rules.map(rule => rule.step()), world.events())
    finding = audience.find(steps, events, hour(world.now))
    match world.answer() {
      :unmet(condition) => expect finding == :unmet(condition)
      :waiting(condition) => expect finding == :waiting(condition)
      :choices(choices) => {
        :matched(trail) = finding else panic("the search missed a match in {world}")
        shown = audience.matching_events(steps, events, trail).map(positions)
        expect choices.has(shown)
        last = steps.size - 1
        expect choices.all(other => world.last_hour(other[last]) <= world.last_hour(shown[last]))
        if steps.size == 3 { long_matches += 1 }
      }
    }
  }

  expect long_matches >= 20  // The worlds aren't all too sparse to match.
}

test "the order of a step's waits changes nobody's outcome" {
  var rng = random.new(2), still_waiting = 0
  for _ in 0..5_000 {
    world = waiting_world(edit rng)
    steps = world.rules.map(rule => rule.step())
    var shuffled = copy steps
    for edit step in shuffled { rng.shuffle(edit step.then_no) }
    finding = audience.find(shuffled, world.events(), hour(world.now))
    match audience.find(steps, world.events(), hour(world.now)) {
      :matched(trail) => expect finding == :matched(trail)
      :unmet(_) => expect finding is :unmet(_)
      :waiting(_) => {
        expect finding is :waiting(_)
        still_waiting += 1
      }
    }
  }

  expect still_waiting >= 500
}
