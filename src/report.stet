// The answer to a batch: a line for each shopper, and the totals.
import json { Json }
import ./audience
import ./batch { Shopper }
import ./campaign { Lineup }
import ./choice { Decision }
import ./event { Event }

pub type Outcome = selected | opted_out | no_match | waiting | held_out | contact_limit

pub data Line {
  shopper: Text,
  outcome: Outcome,
  campaign: Text? = none,
  held_out_of: Text? = none,
  events: List<List<Event>> = [],  // for each step of the campaign's audience
}

pub Line is Json { writes_null = true }

pub data Excluded is Json {
  opted_out: Int,
  no_match: Int,
  waiting: Int,
  held_out: Int,
  contact_limit: Int,
}

pub data Report is Json { submitted: Int, selected: Int, excluded: Excluded, decisions: List<Line> }

pub fn Report.new(lineup: Lineup, shoppers: [Shopper], decisions: [Decision]) -> Report {
  require decisions.size == shoppers.size

  claim result.submitted == shoppers.size and result.adds_up()
  claim every index, shopper in shoppers {
    result.decisions[index].describes(lineup, shopper, decisions[index])
  }

  lines =
    List.filled_by(shoppers.size, index => describe(lineup, shoppers[index], decisions[index]))
  Report {
    submitted: shoppers.size,
    selected: count(lines, :selected),
    excluded: Excluded {
      opted_out: count(lines, :opted_out),
      no_match: count(lines, :no_match),
      waiting: count(lines, :waiting),
      held_out: count(lines, :held_out),
      contact_limit: count(lines, :contact_limit),
    },
    decisions: lines,
  }
}

pub spec fn Report.adds_up(self) -> Bool {
  @decisions.size == @submitted
    and @selected == @decisions.count(line => line.campaign is not none)
    and @selected + @excluded.total() == @submitted
    and every outcome: Outcome {
      @total(outcome) == @decisions.count(line => line.outcome == outcome)
    }
}

spec fn Report.total(self, outcome: Outcome) -> Int {
  match outcome {
    :selected => @selected
    :opted_out => @excluded.opted_out
    :no_match => @excluded.no_match
    :waiting => @excluded.waiting
    :held_out => @excluded.held_out
    :contact_limit => @excluded.contact_limit
  }
}

spec fn Excluded.total(self) -> Int {
  @opted_out + @no_match + @waiting + @held_out + @contact_limit
}

fn count(lines: [Line], outcome: Outcome) -> Int { lines.count(line => line.outcome == outcome) }

pub spec fn Line.describes(self, lineup: Lineup, shopper: Shopper, decision: Decision) -> Bool {
  @shopper == shopper.id
    and (decision is :selected(_, _) or (@campaign is none and @events.is_empty()))
    and (decision is :held_out(_) or @held_out_of is none)
    and match decision {
      :selected(rank, trail) => @outcome is :selected
        and lineup.entries.get(rank) is some(entry)
        and @campaign == entry.id
        and every as_of: Moment {
          if audience.is_match(entry.campaign.audience, trail, shopper.events, as_of) {
            audience.shows_match(@events, entry.campaign.audience, trail, shopper.events, as_of)
          }
        }
      :held_out(rank) => @outcome is :held_out and @held_out_of == lineup.entries.get(rank)?.id
      :opted_out => @outcome is :opted_out
      :no_match => @outcome is :no_match
      :waiting => @outcome is :waiting
      :contact_limit => @outcome is :contact_limit
    }
}

fn describe(lineup: Lineup, shopper: Shopper, decision: Decision) -> Line {
  claim result.describes(lineup, shopper, decision)

  match decision {
    :selected(rank, trail) => {
      entry = lineup.entries[rank]
      events = audience.matching_events(entry.campaign.audience, shopper.events, trail)
      Line { shopper: shopper.id, outcome: :selected, campaign: entry.id, events }
    }
    :held_out(rank) => Line {
      shopper: shopper.id,
      outcome: :held_out,
      held_out_of: lineup.entries[rank].id,
    }
    :opted_out => Line { shopper: shopper.id, outcome: :opted_out }
    :no_match => Line { shopper: shopper.id, outcome: :no_match }
    :waiting => Line { shopper: shopper.id, outcome: :waiting }
    :contact_limit => Line { shopper: shopper.id, outcome: :contact_limit }
  }
}
