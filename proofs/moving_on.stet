// Why moving on in the numbered graph drops and counts the right cycles of the caller's.

part of cycles

// Two cycles share a group just when their numbers do.
proof fn groups_correspond<Node: Ordered + Copy, Label: Copy>(
  search: Search<Node, Label>,
  last: [Size],
) {
  require search.is_valid(), search.is_mid_group(), search.is_candidate(last)
  require search.groups.rank(search.numbers_for(last)[0]) == search.groups.done()
  claim search.is_in_group_of(last)

  prove every cycle: List<Size> {
    if search.is_candidate(cycle) {
      search.through.share_group(search.edges, last, cycle)
        == (search.groups.rank(search.numbers_for(cycle)[0]) == search.groups.done())
    }
  } by {
    candidate_has_numbers(search, last)
    candidate_has_numbers(search, cycle)
  }
}

// The caller's cycle for one of the numbered graph.
spec fn Search.cycle_for(self, numbers: [Size]) -> [Size] {
  Through<Node>.anything.reading(@edges, positions_of(@positions, numbers))
}

proof fn numbers_have_cycle<Node: Ordered + Copy, Label: Copy>(
  search: Search<Node, Label>,
  numbers: [Size],
) {
  require search.is_valid(), search.is_in_a_group(numbers)
  claim search.is_candidate(search.cycle_for(numbers))
  claim search.numbers_for(search.cycle_for(numbers)) == numbers

  reading = positions_of(search.positions, numbers)
  numbers_are_reading(search, numbers, reading)
  reading_has_cycle(search, numbers, reading, Through<Node>.anything.lead_in(search.edges, reading))
}

spec fn Search.tally_for(self, numbered: Tally) -> Tally {
  Tally { cycles: numbered.cycles.map(numbers => @cycle_for(numbers)) }
}

// The cycles correspond one for one, so there are as many of each.
proof fn tally_carries_over<Node: Ordered + Copy, Label: Copy>(
  search: Search<Node, Label>,
  report: PassedOver,
  tally: Tally,
) {
  require search.is_valid(),
    tally.shows(report, numbers => search.groups.has_left_in_group(numbers))
  claim search.tally_for(tally).shows(report, cycle => search.has_left_in_group(cycle))

  prove every numbers in tally.cycles {
    search.is_candidate(search.cycle_for(numbers))
      and search.numbers_for(search.cycle_for(numbers)) == numbers
  } by {
    groups.left_is_in_a_group(search.groups, numbers)
    numbers_have_cycle(search, numbers)
  }

  prove every cycle: List<Size> {
    if search.is_candidate(cycle) {
      search.numbers_for(cycle).size == cycle.size
        and search.cycle_for(search.numbers_for(cycle)) == cycle
    }
  } by {
    candidate_has_numbers(search, cycle)
    reading_tells_cycle(search.edges, search.through, cycle)
  }
}

proof fn report_carries_over<Node: Ordered + Copy, Label: Copy>(
  search: Search<Node, Label>,
  report: PassedOver,
) {
  require search.is_valid(), report.is_true_of(numbers => search.groups.has_left_in_group(numbers))
  claim report.is_true_of(cycle => search.has_left_in_group(cycle))

  prove every tally: Tally {
    if tally.shows(report, numbers => search.groups.has_left_in_group(numbers)) {
      report.is_true_of(cycle => search.has_left_in_group(cycle))
    }
  } by {
    tally_carries_over(search, report, tally)
  }
}
