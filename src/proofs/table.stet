// What the proofs in table.stet keep track of.
part of table

// A row's mask is within this many words.
spec fn Row.fits(self, word_count: Int) -> Bool {
  @first > @last or (@first_word >= 0 and 64 * @first_word + @last - @first < 64 * word_count)
}

spec fn is_in_run(runs: [Blocking], pose: Int, index: Int) -> Bool {
  any run in runs { run.pose == pose and run.rows.start <= index < run.rows.end }
}

// Each of the first rows that blocks a pose is in a finished run, or else in the one that's open.
spec fn Table.is_noted(self, runs: [Blocking], since: [Int], pose: Int, row_count: Int) -> Bool {
  opened = since.get(pose) else return false
  opened <= max(row_count - 1, 0) and every index in 0..row_count {
    not @row_marks(index, pose)
      or is_in_run(runs, pose, index)
      or (opened <= index and @row_marks(row_count - 1, pose))
  }
}
