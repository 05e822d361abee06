// The rules that every change to the stored data has to pass. `rules` lists them, and the
// functions below it say what each means.
part of state

pub State is saved_state.Stored {
  fn rules(before: State, after: State, edit tx: Tx) {
    // A new table won't compile until it's listed here. Give it a rule, or write `name: _`.
    State {
      policy: _,  // The rules about contacts read this.
      campaigns,
      opt_outs,
      contacts,
      replies,
      results,
      has_been_compacted: _,
      has_noted_old_contacts: _,
    } = after

    kept_contacts =
      tx.keeps_rule("a contact is never changed or forgotten", only_adds(before.contacts, contacts))
    proved require kept_contacts

    kept_consent =
      tx.keeps_rule("nobody who opted out is contacted", has_consent(before, after, tx.now))
    proved require kept_consent

    tx.guard_rule(
      "only the campaign system lifts, shortens or redates an opt-out",
      tx.role == access.sender_role or lifts_none(before.opt_outs, opt_outs, tx.now),
    )

    kept_for_good = tx.keeps_rule(
      "an opt-out for good stays until it's lifted",
      stays_for_good(before.opt_outs, opt_outs),
    )
    proved require kept_for_good

    kept_holdouts = tx.keeps_rule(
      "nobody in a holdout group is contacted",
      spares_holdouts(before.contacts, after),
    )
    proved require kept_holdouts

    kept_replies = tx.keeps_rule(
      "a reply stays as it is for a day",
      keeps_replies(before.replies, replies, tx.now),
    )
    proved require kept_replies

    tx.guard_rule(
      "there are at most 1,000 campaigns",
      campaigns.size() <= 1000,
      message: "There are too many campaigns. Remove one first.",
    )

    // These are proved but never run, since they'd read rows that the change didn't touch.
    if not tx.skips_proof {
      proved require keeps_limits(before.contacts, after, tx.now)
      proved require if before.results.is_valid() { results.is_valid() }
      proved require if before.results.is_valid() { results.preserves(before.results, tx.now) }
      proved require if before.has_noted_all_contacts() {
        after.has_noted_all_contacts() and contacts_fix_goals(before.results, after)
      }
    }
  }
}

// The limits are counted from these rows.
fn only_adds(before: Contacts, after: Contacts) -> Bool { after.all_old_rows(before, _ => false) }

fn has_consent(before: State, after: State, now: Moment) -> Bool {
  after.contacts.all_changes(before.contacts, ((shopper, _, _), _, _) => {
    not before.is_opted_out(shopper, now) and not after.is_opted_out(shopper, now)
  })
}

fn lifts_none(before: OptOuts, after: OptOuts, now: Moment) -> Bool {
  after.all_changes(before, (_, old_row, new_row) => {
    earlier = old_row else return true
    later = new_row else return false
    not earlier.outlasts(later.until)
      and (later.since == earlier.since or not earlier.holds_at(now))
  })
}

// Not even the campaign system may do more to an opt-out that's for good than remove it.
fn stays_for_good(before: OptOuts, after: OptOuts) -> Bool {
  after.all_changes(before, (_, old_row, new_row) => {
    earlier = old_row else return true
    later = new_row else return true
    earlier.until is not none or later == earlier
  })
}

fn spares_holdouts(before: Contacts, after: State) -> Bool {
  after.contacts.all_changes(before, ((shopper, _, _), _, added) => {
    saved = added else return true
    percent =
      after.campaigns.read(saved.campaign, campaign => campaign.holdout_percent) else return false
    not holdout.is_member(holdout.retailer_group, after.policy.holdout_percent, shopper)
      and not holdout.is_member(saved.campaign, percent, shopper)
  })
}

fn keeps_replies(before: Replies, after: Replies, now: Moment) -> Bool {
  after.preserves(before, now) and after.saves_for_a_day(before, now)
}

// Each new contact is dated now, and breaks none of the policy's limits or its campaign's.
pub spec fn keeps_limits(before: Contacts, after: State, now: Moment) -> Bool {
  every key: ContactKey {
    if before.row(key) is none and after.contacts.row(key) is some(saved) {
      (shopper, at, _) = key
      at == now
        and after.campaigns.row(saved.campaign) is some(campaign)
        and every limit in after.policy.limits {
          is_kept(limit, after.contacts, shopper, none, now)
        }
        and every limit in campaign.limits {
          is_kept(limit, after.contacts, shopper, saved.campaign, now)
        }
    }
  }
}

// `results` knows of every campaign that has a contact.
pub spec fn State.has_noted_all_contacts(self) -> Bool {
  every key: ContactKey {
    if @contacts.row(key) is some(saved) { @results.has_contact(saved.campaign) }
  }
}

// Each campaign that has a contact has the goal that it had before, or still has none.
spec fn contacts_fix_goals(before: Results, after: State) -> Bool {
  every key: ContactKey {
    if after.contacts.row(key) is some(saved) {
      after.results.is_goal_unchanged(before, saved.campaign)
    }
  }
}
