// Lemmas for the proofs about the stored data.
part of state

proof fn count_of_subset(
  few: [(ContactKey, Sent)],
  many: [(ContactKey, Sent)],
  counts: fn((ContactKey, Sent)) -> Bool,
) {
  require few.all_distinct(row => row.0)
  require every row in few {
    if counts(row) { many.has(row) }
  }

  claim few.count(counts) <= many.count(counts)

  pigeonhole(few.filter(counts), row => row, many.filter(counts))
}
