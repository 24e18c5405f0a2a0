// The commands --aside and --back. Neither calls the tracker.
import ./api
import ./aside
import ./cache
import ./exit_codes
import ./marks { Marks, keeps_others }
import ./names { Repository }
import ./options { Options }
import ./output { show, warn }
import ./project { Project }
import ./standings
import ./state { MarkFile }

// Other runs wait until this returns, so nothing is printed inside it.
fn change_marks(tracker_address: Str, home: Repository, change: fn(edit Marks)) {
  file = state.open(tracker_address, home)
  var marks = file.read()
  change(edit marks)
  file.save(marks)
}

fn confirm(lines: [Text]) -> u8 {
  show(lines.map(line => "{line}\n").join(""))
  exit_codes.success
}

pub fn set_aside(home: Repository, numbers: [Int], options: Options) -> u8 {
  // **A mark is confirmed only once it's saved,** along with all the others that were there.
  claim before confirm(_) {
    last MarkFile.save(_, saved) returned _
      and every number in numbers { saved.by_item.has(number) }
  }

  claim before MarkFile.save(_, saved) {
    last MarkFile.read returned found and keeps_others(found, saved, numbers)
  }

  (config, address, root) = (options.read_config(), api.from_settings().address(), cache.root())
  project = cache.last_read(root, address, home) catch cache.Damaged(_) {
    warn("the saved copy of {home} is damaged, so run a list first")
    Project { repository: home }
  }

  chosen = standings.standings(project, config)
    .filter(item => item.turn.holder == :maintainer and numbers.has(item.number))
  refused = numbers.filter(number => not chosen.any(item => item.number == number))
  if not refused.is_empty() {
    names = refused.map(number => "#{number}").join(", ")
    warn("nothing was set aside, since the last list didn't find {names} waiting on you")
    return exit_codes.failure
  }

  change_marks(address, home, (edit marks) => {
    aside.add_marks(chosen, options.until, project, config, edit marks, Clock.now())
  })

  until = if options.until is some(date) { " until {date}" } else { "" }
  confirm(numbers.map(number => "#{number} is set aside{until}"))
}

pub fn bring_back(home: Repository, numbers: [Int]) -> u8 {
  claim before MarkFile.save(_, saved) {
    last MarkFile.read returned found and keeps_others(found, saved, numbers)
  }

  var lines = List<Text>()
  change_marks(api.from_settings().address(), home, (edit marks) => {
    for number in numbers {
      had_mark = marks.lift(number, Clock.now())
      lines.push(if had_mark { "#{number} is back" } else { "#{number} has no mark" })
    }
  })

  confirm(lines)
}
