// What the search of a batch needs from the stored data, as it stood at one moment. With this in
// hand, a search can take its whole minute without keeping a read of the store open.
import ./batch { Batch }
import ./campaign { Lineup }
import ./choice { Candidate }
import ./room { Room }
import ./state { State }

data Standing { opted_out: Bool, room: Room }

pub type Survey {
  pub readonly lineup: Lineup,
  pub readonly now: Moment,
  standings: List<Standing>,  // in the order of the batch's shoppers
}

pub spec fn Survey.is_of(self, state: State, batch: Batch, on_trial: Str?) -> Bool {
  state.is_lineup_accurate(@lineup, on_trial)
    and @standings.size == batch.shoppers.size
    and every index, shopper in batch.shoppers {
      @standings[index].is_of(state, shopper.id, @lineup, @now)
    }
}

spec fn Standing.is_of(self, state: State, shopper: Text, lineup: Lineup, now: Moment) -> Bool {
  @opted_out == state.is_opted_out(shopper, now)
    and state.is_room_accurate(@room, shopper, lineup, now)
}

pub fn Survey.new(state: State, batch: Batch, now: Moment, on_trial: Str? = none) -> Survey {
  claim result.is_of(state, batch, on_trial) and result.now == now

  lineup = state.lineup(on_trial)
  standings = batch.shoppers.map(shopper => Standing(state, shopper.id, lineup, now))
  Survey { lineup, now, standings }
}

fn Standing.new(state: State, shopper: Text, lineup: Lineup, now: Moment) -> Standing {
  proved require lineup.policy == state.policy
  claim result.is_of(state, shopper, lineup, now)

  Standing {
    opted_out: state.is_opted_out(shopper, now),
    room: state.room_for(shopper, lineup, now),
  }
}

// The batch's shopper at this position.
pub fn Survey.candidate(self, batch: Batch, index: Size, as_of: Moment) -> Candidate {
  require index < batch.shoppers.size

  spec shopper = batch.shoppers[index]
  claim result.id == shopper.id and identical(result.events, shopper.events[..])
  claim result.as_of == as_of
  claim every state: State {
    every on_trial: Text? {
      if @is_of(state, batch, on_trial) {
        state.is_candidate_accurate(result, shopper, @lineup, @now)
      }
    }
  }

  standing = @standings[index]
  Candidate {
    id: batch.shoppers[index].id,
    opted_out: batch.shoppers[index].opted_out or standing.opted_out,
    events: batch.shoppers[index].events,
    room: standing.room,
    as_of,
  }
}
