// Lemmas for the proofs about the stored data.
part of state

proof fn count_of_subset(
  few: [(ContactKey, Sent)],
  many: [(ContactKey, Sent)],
  counts: fn((ContactKey, Sent)) -> Bool,
) {
  require few.all_distinct(row => row.0)
  require every row in few {
    if counts(row) { many.has(row) }
  }

  claim few.count(counts) <= many.count(counts)

  pigeonhole(few.filter(counts), row => row, many.filter(counts))
}

pub proof fn one_more_keeps_limit(
  limit: Limit,
  before: Contacts,
  after: Contacts,
  added: (ContactKey, Sent),
  only: Text?,
) {
  require count_within(before, added.0.0, limit.per, only, added.0.1) < limit.contacts
  require every (key, sent) in after.entries() {
    key.0 != added.0.0 or before.row(key) == sent or (key, sent) == added
  }

  claim is_kept(limit, after, added.0.0, only, added.0.1)

  (shopper, now, _) = added.0
  count_of_subset(
    after.entries(),
    before.entries() + [added],
    row => is_counted(row, shopper, limit.per, only, now),
  )
}
