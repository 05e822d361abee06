// Lemmas for the proofs about stored contacts.
part of contact

proof fn count_of_subset(few: [Stored], many: [Stored], counts: fn(Stored) -> Bool) {
  require few.all_distinct(((key, _)) => key)
  require every row in few {
    if counts(row) { many.has(row) }
  }

  claim few.count(counts) <= many.count(counts)

  pigeonhole(few.filter(counts), row => row, many.filter(counts))
}

pub proof fn one_more_keeps_limit(
  limit: Limit,
  before: Contacts,
  after: Contacts,
  shopper: Text,
  now: Moment,
  batch_id: Text,
  new_row: ContactRow,
  only: Text?,
) {
  spec new_key = (shopper, now, batch_id)

  require count_saved(before, shopper, limit.per, only, now) < limit.contacts
  require every (key, row) in after.entries() {
    shopper_of(key) != shopper or before.row(key) == row or (key, row) == (new_key, new_row)
  }

  claim is_kept(limit, after, shopper, only, now)

  count_of_subset(
    after.entries(),
    before.entries() + [(new_key, new_row)],
    stored => is_counted(stored, shopper, limit.per, only, now),
  )
}
