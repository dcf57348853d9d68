// Why a batch's runs give each of its corners the index of its point.
part of corners

spec fn has_numbered(numbering: Numbering, earlier: Numbering, numbers: [Int]) -> Bool {
  numbering.size == earlier.size + numbers.size
    and (every at, listed in numbers {
      if CornerNumber.of(listed) is some(number) {
        earlier.index_of(number) is none
          and numbering.index_of(number) is some(index)
          and index == earlier.size + at
      }
    })
    and every number: CornerNumber {
      numbers.has(number) or numbering.index_of(number) == earlier.index_of(number)
    }
}

proof fn a_run_is_numbered(
  numbering: Numbering,
  before: Numbering,
  earlier: Numbering,
  numbers: [Int],
  run: NumberRun,
) {
  require has_numbered(before, earlier, numbers), numbering.has_gained(before, run.first, run.size)
  claim has_numbered(numbering, earlier, numbers + range_list(run.first, run.first + run.size))

  added = range_list(run.first, run.first + run.size)
  prove every number: CornerNumber {
    if run.first <= number < run.first + run.size { (numbers + added).has(number) }
  } by {
    prove (numbers + added)[numbers.size + number - run.first] == number
  }
}
