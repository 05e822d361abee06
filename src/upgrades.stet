// What the first start does to data from an earlier version. The data records that each was done.
import server/rules
import ./contact { ContactKey }
import ./state { State, database }

// Data from before replies.stet may have whole replies in its journal, where they slow every batch.
// They do no harm in the store's files, so this moves them there.
pub fn compact_once() {
  if database.state().has_been_compacted { return }
  database.erase_removed_data()
  database.change(rules.no_caller(), (state, _) => state.has_been_compacted = true)
}

// Earlier versions saved contacts without telling `results`. Until this has run, the goals of their
// campaigns aren't fixed.
pub fn note_old_contacts() {
  if database.state().has_noted_old_contacts { return }
  database.change(rules.no_caller(), (state, tx) => {
    tx.allow_when_full()
    note_all_contacts(edit state)
    state.has_noted_old_contacts = true
  })
}

fn note_all_contacts(edit state: State) {
  claim state.has_noted_all_contacts()

  var campaigns = Set<Text>()
  for row in state.contacts.all() {
    invariant every key: ContactKey {
      if state.contacts.row(key) is some(saved) {
        campaigns.has(saved.campaign) or _rest.rows_left().has(key)
      }
    }

    campaigns.add(row.value().campaign)
  }

  state.results.note_contacts(campaigns.keys())
}
