// The date and the position of the governing limit, given each limit's role and date.
fn ruled(pick: Pick, list: [(Role, Day)]) -> (Day, Size) {
  limits = Limits { list: list.map(((role, day)) => Limit { role, basis: :on(day) }), pick }
  ruling = limits.ruling(list.map(((_, day)) => Dated { day, rank: day }))
  (ruling.day, ruling.governing)
}

test "a choice goes by its earliest or latest option, and on a tie by the first written" {
  options: List<(Role, Day)> = [
    (:option, 5),
    (:option, 3),
    (:option, 8),
    (:option, 3),
    (:option, 8),
  ]
  expect ruled(:earlier, options) == (3, 1)
  expect ruled(:later, options) == (8, 2)
}

test "a floor or a cap governs only if it moves the date" {
  (day, expected) = each((3, (4, 1)), (4, (4, 0)), (6, (6, 0)), (7, (6, 2)))
  expect ruled(:earlier, [(:option, day), (:floor, 4), (:cap, 6)]) == expected
}

test "an option that lost doesn't govern, even on the cap's day" {
  expect ruled(:later, [(:option, 4), (:option, 9), (:cap, 4)]) == (4, 2)
}

test "a cap outranks a later floor, and of the two on one day the first governs" {
  expect ruled(:earlier, [(:option, each(1, 4, 5, 9)), (:floor, 6), (:cap, 4)]) == (4, 2)
  (first, second) = each((Role.floor, Role.cap), (Role.cap, Role.floor))
  expect ruled(:earlier, [(:option, each(1, 9)), (first, 4), (second, 4)]) == (4, 1)
}
