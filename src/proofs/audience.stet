// Terms and lemmas for the proofs about the search.
part of audience

spec fn time_of(by_step: [List<Ending>], index: Int, position: Int) -> Moment? {
  (try by_step.get(index)).get(position)?.at
}

spec fn Ending.start(self, steps: [Step], by_step: [List<Ending>], index: Int) -> Moment? {
  (try time_of(by_step, index - 1, @follows)) + (try steps.get(index - 1)).longest_wait()
}

// The trail has one of this step's endings, and before that, the ending that it follows.
spec fn is_linked(by_step: [List<Ending>], index: Int, previous: Moment?, at: Moment) -> Bool {
  by_step.get(index) is some(endings) and any ending in endings {
    ending.at == at and time_of(by_step, index - 1, ending.follows) == previous
  }
}

proof fn run_is_counted(times: [Moment], from: Int, to: Int) {
  require times.is_sorted(), 0 <= from <= to < times.size
  claim times.count(at => times[from] <= at <= times[to]) > to - from

  prove times == times[..from] + times[from..to + 1] + times[to + 1..]
  prove times[from..to + 1].count(at => times[from] <= at <= times[to]) == to + 1 - from
}
