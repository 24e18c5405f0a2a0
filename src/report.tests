import ./samples { home, hour, name }
import ./turns { Act, Turn }

fn standing(number: Int, holder: Holder, act: Act, estimate: Minutes = 20) -> Standing {
  handover = Event { at: hour(24 * number), role: :contributor, act, by: "bob", url: "u{number}" }
  Standing { number, title: "Crash", turn: Turn { holder, handover }, estimate }
}

const items: List<Standing> = [
  Standing { ..standing(1, :another_item, :linked(name(2))), blockers: [name(2)] },
  standing(2, :maintainer, :opened(:tells), estimate: 90),
  standing(3, :contributor, :check_failed("lint")),
  Standing { ..standing(4, :maintainer, :commented(:tells)), circular_blockers: [name(4)] },
]

test "the evening's list has each handover, and what didn't fit" {
  expect evening_list(items, 60, home, now: hour(24 * 5)) == """
    ann/kite: 2 waiting on you, 1 on contributors, 1 on other items

    Tonight: 20 of 60 min

    #4 Crash (20 min)
      Waiting on you for 1 day, since bob replied on 1970-01-05
      u4
      Its link to #4 is circular, and is ignored

    No time for: #2 (90 min)

    """
}

test "the full list says whom each item is waiting on" {
  lines = full_list(items, home, now: hour(24 * 4)).lines()
  expect lines.filter(line => line.starts_with("  Waiting")) == [
    "  Waiting on you for 2 days, since bob opened it on 1970-01-03",
    "  Waiting on you for less than a day, since bob replied on 1970-01-05",
    "  Waiting on a contributor for 1 day, since the check \"lint\" failed on 1970-01-04",
    "  Waiting on #2 for 3 days, since bob said that #2 blocks it on 1970-01-02",
  ]
}

test "items that are set aside are counted apart, and come last in the full list, by number" {
  holds: List<(Int, Hold)> = [(9, :label), (7, :mark(time.Date.of(2027, 3, 1))), (8, :mark(none))]
  all = holds.map(((number, hold)) => Standing { ..items[3], number, url: "i{number}", hold })
    + items
  counts = "ann/kite: 2 waiting on you, 1 on contributors, 1 on other items"
  last = """

    #7 Crash (20 min)
      Set aside until 2027-03-01
      i7

    #8 Crash (20 min)
      Set aside
      i8

    #9 Crash (20 min)
      Set aside by a label
      i9

    """
  now = hour(24 * 5)
  expect evening_list(all, 60, home, now)
    == evening_list(items, 60, home, now).replace(counts, "{counts}, 3 set aside")
  expect full_list(all, home, now)
    == full_list(items, home, now).replace(counts, "{counts}, 3 set aside") + last
}

test "a title can't add a line or command the terminal" {
  hostile = Standing { ..items[3], title: "a\n#9 b\u{1b}[2J" }
  expect evening_list([hostile], 60, home, now: hour(0)).contains("#4 a�#9 b�[2J (20 min)\n")
}

expect first_few(["a", "b", "c", "d", "e", "f", "g"]) == "a, b, c, d, e and 2 more"
