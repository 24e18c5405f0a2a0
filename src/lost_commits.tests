import ./project { Account, Version }
import ./samples { ann, bob, did, hour, said, said_on_a_line }

fn commit(at: Int, url: Str) -> Entry { Entry { ..did(at, bob, :committed), url } }
fn remark(at: Int) -> Entry { Entry { ..said(at, ann, "Hm."), url: "{at}" } }

// Reads each timeline in turn, and gives the addresses of the entries that are then known.
fn after_reading(timelines: [List<Entry>]) -> Text {
  var known = Timeline { version: Version { updated_at: hour(8) }, read_at: hour(8), entries: [] }
  for fetched in timelines { known.entries = restore(known, fetched) }
  known.entries.map(entry => entry.url).join(" ")
}

test "a lost commit keeps its place whatever its date, and whichever entries go with it" {
  (first, second) = (commit(each(0, 3, 7, 99), "a"), commit(each(0, 5, 99), "b"))
  known: List<Entry> = [remark(2), first, remark(4), second, remark(6)]
  var fetched = List<Entry>(), expected = ""
  for entry in known {
    stays = each(false, true)
    if stays { fetched.push(entry) }
    if stays or entry.deed == :committed { expected.add("{entry.url} ") }
  }

  fetched += [commit(each(1, 9), "c"), remark(9)]
  expect after_reading([known, fetched]) == "{expected}c 9"
  expect after_reading([known, fetched, fetched]) == "{expected}c 9"
}

test "it stays above what came later in the same second" {
  expect after_reading([[remark(8), commit(8, "a")], [remark(8), remark(8)]]) == "8 a 8"
}

test "it goes by the times among old entries that were missed, renamed or out of order" {
  lost = commit(3, "a")
  known: List<Entry> = each(
    [lost],
    [said(2, Account { login: "annie" }, "Hm."), commit(each(1, 3, 99), "a")],
    [lost, said_on_a_line(2, ann, "Hm."), said_on_a_line(4, ann, "Hm.")],
  )
  expect after_reading([known, [remark(2), remark(4)]]) == "2 a 4"
}

test "a commit that's lost and pushed again counts both times" {
  again: List<Entry> = [remark(4), commit(3, "a")]
  expect after_reading([[commit(3, "a"), remark(4)], [remark(4)], again, again]) == "a 4 a"
}
