// What `confirm` may assume of a draft. None of it depends on opt-outs, contacts or the clock.
part of choice

// `ranks` are those before `end` whose audiences match.
spec fn lists_matches(
  ranks: [Size],
  end: Int,
  lineup: Lineup,
  events: [Event],
  as_of: Moment,
) -> Bool {
  every rank in ranks {
    lineup.entries.get(rank) is some(entry)
      and audience.has_match(entry.campaign.audience, events, as_of)
  }
    and every rank, entry in lineup.entries {
      if rank < end and audience.has_match(entry.campaign.audience, events, as_of) {
        ranks.has(rank)
      }
    }
}

pub spec fn Draft.is_for(
  self,
  lineup: Lineup,
  shopper: Str,
  events: [Event],
  as_of: Moment,
) -> Bool {
  opaque

  match @decision {
    :selected(rank, trail) => lineup.entries.get(rank) is some(entry)
      and not is_held_out(shopper, lineup.policy, entry)
      and audience.is_match(entry.campaign.audience, trail, events, as_of)
      and lists_matches(@at_limit, rank, lineup, events, as_of)
    :held_out(rank) => lineup.entries.get(rank) is some(entry)
      and is_held_out(shopper, lineup.policy, entry)
      and audience.has_match(entry.campaign.audience, events, as_of)
      and lists_matches(@at_limit, rank, lineup, events, as_of)
    :contact_limit | :waiting | :no_match => (@decision is :contact_limit) == (@at_limit.size > 0)
      and lists_matches(@at_limit, lineup.entries.size, lineup, events, as_of)
    :opted_out => true
  }
}

pub proof fn draft_suits_equal_lineup(
  draft: Draft,
  lineup: Lineup,
  other: Lineup,
  shopper: Str,
  events: [Event],
  as_of: Moment,
) {
  require other == lineup
  claim if draft.is_for(lineup, shopper, events, as_of) {
    draft.is_for(other, shopper, events, as_of)
  }

  prove every rank, entry in lineup.entries {
    audience.has_match(other.entries[rank].campaign.audience, events, as_of)
      == audience.has_match(entry.campaign.audience, events, as_of)
  } by {
    audience.equal_audiences_match_alike(
      other.entries[rank].campaign.audience,
      entry.campaign.audience,
      events,
      as_of,
    )
  }

  if draft.decision is :selected(rank, _) and rank < lineup.entries.size {
    audience.equal_audiences_match_alike(
      other.entries[rank].campaign.audience,
      lineup.entries[rank].campaign.audience,
      events,
      as_of,
    )
  }
}
