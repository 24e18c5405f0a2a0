import ./turns { Event }

fn standing(number: Int, day: Int, estimate: Minutes, holder: Holder = :maintainer) -> Standing {
  handover = Event { at: Moment.epoch() + 24h * day, role: :contributor, act: :opened(:tells) }
  Standing { number, title: "", turn: Turn { holder, handover }, estimate }
}

fn numbers(standings: [Standing], available: Minutes) -> (List<Int>, List<Int>) {
  evening = plan(standings, available)
  (evening.chosen.map(item => item.number), evening.passed_over.map(item => item.number))
}

test "the oldest come first, and may fill the evening exactly" {
  items = [standing(1, day: 9, 20), standing(2, day: 3, 20), standing(3, day: 5, 20)]
  expect numbers(items, 60) == ([2, 3, 1], [])
  expect numbers(items, 59) == ([2, 3], [1])
}

test "an item that's too long is passed over for a younger one" {
  items = [standing(1, day: 1, 40), standing(2, day: 2, 30), standing(3, day: 3, 15)]
  expect numbers(items, 60) == ([1, 3], [2])
}

test "the lower number wins a tie" {
  expect numbers([standing(2, day: 1, 10), standing(1, day: 1, 30)], 30) == ([1], [2])
  expect numbers([standing(1, day: 1, 30), standing(2, day: 1, 10)], 30) == ([1], [2])
}

test "other people's turns are left out" {
  other = each(Holder.contributor, Holder.another_item)
  expect numbers([standing(1, day: 1, 5, other)], 60) == ([], [])
}

test "an item that's set aside is neither chosen nor passed over" {
  hold = each(Hold.label, Hold.mark(none))
  expect numbers([Standing { ..standing(1, day: 1, each(5, 90)), hold }], 60) == ([], [])
}

test "huge estimates don't overflow" {
  huge: Minutes = Int.max_value()
  expect numbers([standing(1, day: 1, huge), standing(2, day: 2, huge)], huge) == ([1], [2])
}

expect numbers([], 60) == ([], [])
