type FewWeeks = Int where 0 <= it < 12

fn stretches_of(weeks: [Week]) -> Stretches {
  var stretches = Stretches.new()
  for week in weeks { stretches.add(week) }
  stretches
}

test "a week in the gap joins two stretches, and taking it out splits them again" {
  var stretches = stretches_of([4, 0, 3, 1])
  expect "{stretches}" == "0001-W01..0001-W02 0001-W04..0001-W05"
  stretches.add(2)
  expect "{stretches}" == "0001-W01..0001-W05"
  stretches.remove(3)
  expect "{stretches}" == "0001-W01..0001-W03 0001-W05"
}

test "the same weeks have the same form, however they came" (steps: List<(FewWeeks, Bool)>) {
  var stretches = Stretches.new(), weeks = Set<Week>()
  for (week, is_added) in steps {
    if is_added {
      stretches.add(week)
      weeks.add(week)
    } else {
      stretches.remove(week)
      weeks.swap_remove(week)
    }
  }

  expect stretches == stretches_of(weeks.keys().sorted())
}

test "a period cuts the stretches at both of its ends" {
  stretches = stretches_of([0, 1, 2, 5, 7, 8, 9])
  expect stretches.weeks_in(Period { first: 2, last: 8 }) == [2, 5, 7, 8]
  expect stretches.count_in(Period { first: 2, last: 8 }) == 4
  expect stretches.count_in(Period { first: 3, last: 4 }) == 0
}

test "stretches that meet become one when they're appended" {
  var stretches = stretches_of([0, 2, 3])
  stretches.append(stretches_of([4, 6]))
  expect stretches == stretches_of([0, 2, 3, 4, 6])
}

test "periods that touch become one stretch" {
  stretches = Stretches.of([(0, 1), (2, 3), (5, 5)].map(((first, last)) => Period { first, last }))
  expect stretches == stretches_of([0, 1, 2, 3, 5])
  expect stretches.size() == 5
}

test "the shared weeks are those that are in both" (own: List<FewWeeks>, other: List<FewWeeks>) {
  (a, b) = (stretches_of(own.map(it => Week(it))), stretches_of(other.map(it => Week(it))))
  both = List.filled_by(12, week => Week(week)).filter(week => a.has(week) and b.has(week))
  expect a.shared_weeks(b) == both
  expect a.count_shared(b) == both.size
}
