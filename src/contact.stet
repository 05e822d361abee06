// A campaign's contact with a shopper: how it's stored, read back and counted.
part proofs/contact

import json { Json }
import server/store
import ./limits { Limit }
import ./period { Period }

// One of a shopper's contacts.
pub data Contact is Json { campaign: Text, at: Moment }

// To be stored, a contact is split in two. Its key is the shopper, the time and the batch's id, so
// that a shopper's contacts lie together and in order. Its row has the rest.
pub type ContactKey = (Text, Moment, Text)
pub data ContactRow { campaign: Text }
type Stored = (ContactKey, ContactRow)

// This only grows, so it's on disk.
pub type Contacts = store.Table<ContactKey, ContactRow, store.OnDisk>

pub fn Contact.new(key: ContactKey, take row: ContactRow) -> Contact {
  (_, at, _) = key
  Contact { campaign: row.campaign, at }
}

// All of the shopper's contacts that a limit could count, if none is longer than `longest`.
pub fn recent(contacts: Contacts, shopper: Text, longest: Duration, now: Moment) -> List<Contact> {
  claim every period: Period {
    every only: Text? {
      if period.length() <= longest {
        count_listed(result, period, only, now) == count_saved(contacts, shopper, period, only, now)
      }
    }
  }

  // This walks back from the latest, since a proof doesn't know which keys `from` would keep.
  since = now - longest
  var found = List<Contact>()
  spec var seen = List<Stored>()
  for entry in contacts.all().under(shopper).reversed() {
    invariant seen.all_distinct(((key, _)) => key) and every (key, row) in seen {
      shopper_of(key) == shopper and contacts.row(key) == row and not _rest.rows_left().has(key)
    }

    invariant every (key, row) in contacts.entries() {
      if shopper_of(key) == shopper { seen.has((key, row)) or _rest.rows_left().has(key) }
    }

    invariant found == seen.map((((_, at, _), row)) => Contact { campaign: row.campaign, at })

    key = entry.key()
    (_, at, _) = key
    if at < since { break }
    row = entry.value()
    spec seen += [(key, row)]
    found.push(Contact(key, row))
  }

  prove every period: Period {
    every only: Text? {
      if period.length() <= longest {
        seen.count(stored => is_counted(stored, shopper, period, only, now))
          == count_saved(contacts, shopper, period, only, now)
      }
    }
  } by {
    count_of_subset(seen, contacts.entries(), it => is_counted(it, shopper, period, only, now))
    count_of_subset(contacts.entries(), seen, it => is_counted(it, shopper, period, only, now))
  }

  found
}

spec fn shopper_of(key: ContactKey) -> Text {
  (shopper, _, _) = key
  shopper
}

// The contacts in the period up to now, by this campaign, or by any if it's none.
pub spec fn count_listed(contacts: [Contact], period: Period, only: Text?, now: Moment) -> Int {
  contacts.count(
    contact => now - contact.at < period.length() and (only is none or only == contact.campaign)
  )
}

// How many of all the saved contacts a limit counts: the shopper's in the period up to now, by this
// campaign, or by any if it's none.
pub spec fn count_saved(
  contacts: Contacts,
  shopper: Text,
  period: Period,
  only: Text?,
  now: Moment,
) -> Int {
  contacts.entries().count(stored => is_counted(stored, shopper, period, only, now))
}

spec fn is_counted(
  stored: Stored,
  shopper: Text,
  period: Period,
  only: Text?,
  now: Moment,
) -> Bool {
  ((id, at, _), row) = stored
  id == shopper and now - at < period.length() and (only is none or only == row.campaign)
}

// No stretch of time that includes `now` has too many of the shopper's contacts, wherever it
// begins.
pub spec fn is_kept(
  limit: Limit,
  contacts: Contacts,
  shopper: Text,
  only: Text?,
  now: Moment,
) -> Bool {
  opaque

  every start: Moment {
    if 0s <= now - start < limit.per.length() {
      contacts.entries().count((((id, at, _), row)) => {
        id == shopper
          and 0s <= at - start < limit.per.length()
          and (only is none or only == row.campaign)
      }) <= limit.contacts
    }
  }
}
