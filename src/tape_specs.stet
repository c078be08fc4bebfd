// What holds of every tape's places and runs, whatever capture it came from.

part of tape

// Whether each place has a label of the rate and some samples, and follows the one before it.
internal spec fn are_in_order(rule: Numbering, places: [Place]) -> Bool {
  opaque
  every at, place in places { can_follow(rule, places.get(at - 1), place) }
}

// Within a run, a place has the next label, and starts just where the one before it ends.
internal spec fn can_follow(rule: Numbering, before: Place?, place: Place) -> Bool {
  opaque

  claim if result {
    rule.has(place.label.word) and -max_sample <= place.start < place.end <= 2 * max_sample
  }

  rule.has(place.label.word)
    and place.start < place.end <= 2 * max_sample
    and is_next_start(rule, before, place.run, place.label.word, place.start)
}

spec fn is_next_start(rule: Numbering, before: Place?, run: Int, word: u64, start: Int) -> Bool {
  start >= -max_sample and match before {
    none => run == 0
    some(last) if run == last.run =>
      start == last.end and rule.number(word) == rule.in_day(rule.number(last.label.word) + 1)
    some(last) => run == last.run + 1 and start >= last.end
  }
}

// Whether each run sums up its own places, which come after those of the runs before it.
internal spec fn lists_runs(runs: [Run], places: [Place]) -> Bool {
  opaque
  every index, run in runs { run.sums_up(index, places, frames_before(runs, index)) }
}

internal spec fn Run.sums_up(self, index: Int, places: [Place], from: Int) -> Bool {
  if not 0 <= from < from + @frames <= places.size { return false }
  (first, last) = (places[from], places[from + @frames - 1])
  first.run == index
    and first.label == @first
    and first.start == @start
    and last.run == index
    and last.label == @last
    and last.end == @end
}

internal spec fn frames_before(runs: [Run], index: Int) -> Int {
  opaque

  claim result >= 0, index > 0 or result == 0

  if 0 < index <= runs.size { runs[..index].sum(run => run.frames) } else { 0 }
}
