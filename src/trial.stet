// A trial counts what would become of a batch under one campaign. It contacts nobody.
import json { Json }
import ./audience { Step }
import ./campaign { Lineup }
import ./choice { Candidate, Verdict }

// A shopper is `outranked` if this campaign would have selected them or held them out, but a better
// one does so first.
pub type Fate = judged(Verdict) | outranked

// The totals that a trial has. `removed` is the sum for all of its conditions.
pub type Heading = opted_out | removed | contact_limit | outranked | held_out | selected

pub spec fn Fate.heading(self) -> Heading {
  match self {
    :judged(:opted_out) => :opted_out
    :judged(:unmet(_) | :waiting(_)) => :removed
    :judged(:contact_limit) => :contact_limit
    :outranked => :outranked
    :judged(:held_out) => :held_out
    :judged(:eligible(_)) => :selected
  }
}

pub spec fn heading_in(lineup: Lineup, rank: Size, candidate: Candidate) -> Heading? {
  opaque

  entry = try lineup.entries.get(rank)
  if candidate.opted_out { return :opted_out }
  if not candidate.is_in_audience(entry) { return :removed }
  if not candidate.room.is_open(rank) { return :contact_limit }
  if not candidate.passes_over(lineup, rank) { return :outranked }
  if choice.is_held_out(candidate.id, lineup.policy, entry) { :held_out } else { :selected }
}

pub fn fate_of(lineup: Lineup, rank: Size, candidate: Candidate) -> Fate {
  claim result.heading() == heading_in(lineup, rank, candidate)

  verdict = choice.judge(lineup, rank, candidate)
  if verdict is not :eligible(_) | :held_out { return :judged(verdict) }
  match choice.decide(lineup, candidate).decision {
    :selected(winner, _) | :held_out(winner) if winner == rank => :judged(verdict)
    else => :outranked
  }
}

pub data Condition is Json {
  path: Text,  // where it is in the campaign
  action: Text,
  removed: Int = 0,
  waiting: Int = 0,  // those of the removed whose waiting period is unbroken, but not over
}

// Each shopper is counted once, under the first thing that keeps the campaign from them.
pub data Trial is Json {
  submitted: Int,
  opted_out: Int = 0,
  conditions: List<Condition>,
  contact_limit: Int = 0,
  outranked: Int = 0,
  held_out: Int = 0,
  selected: Int = 0,
}

pub spec fn Trial.excluded(self) -> Int {
  @opted_out + @total(:removed) + @contact_limit + @outranked + @held_out
}

pub spec fn Trial.total(self, heading: Heading) -> Int {
  match heading {
    :opted_out => @opted_out
    :removed => @conditions.sum(condition => condition.removed)
    :contact_limit => @contact_limit
    :outranked => @outranked
    :held_out => @held_out
    :selected => @selected
  }
}

pub fn Trial.new(steps: [Step], fates: [Fate]) -> Trial {
  claim result.submitted == fates.size
  claim result.selected + result.excluded() == fates.size
  claim every heading: Heading {
    result.total(heading) == fates.count(fate => fate.heading() == heading)
  }

  var trial = Trial { submitted: fates.size, conditions: conditions_of(steps) }
  for done, fate in fates {
    invariant trial.selected + trial.excluded() == done

    match fate {
      :judged(:opted_out) => trial.opted_out += 1
      :judged(:unmet(index)) => trial.conditions[index].removed += 1
      :judged(:waiting(index)) => {
        trial.conditions[index].removed += 1
        trial.conditions[index].waiting += 1
      }
      :judged(:contact_limit) => trial.contact_limit += 1
      :outranked => trial.outranked += 1
      :judged(:held_out) => trial.held_out += 1
      :judged(:eligible(_)) => trial.selected += 1
    }
  }

  trial
}

// In the order in which `audience.find` numbers them.
fn conditions_of(steps: [Step]) -> List<Condition> {
  claim result.sum(condition => condition.removed) == 0

  var conditions = List<Condition>()
  for step_index, step in steps {
    path = "audience[{step_index}]"
    conditions.push(Condition { path, action: step.action })
    for wait_index, wait in step.then_no {
      conditions.push(Condition { path: "{path}.then_no[{wait_index}]", action: wait.action })
    }
  }

  conditions
}
