// A small project for tests to fill. Times are in hours.
import ./evening { Standing }
import ./names { ItemName, Repository }
import ./project {
  Account, CheckResult, Checks, Deed, Entry, Item, Project, Summary, Timeline, Version,
}

pub const home = Repository { owner: "ann", name: "kite" }

pub const ann = Account { login: "Ann" }
pub const bob = Account { login: "bob" }
pub const cy = Account { login: "cy" }
pub const bot = Account { login: "stale", is_bot: true }

const latest_commit = "abc"

pub fn hour(count: Int) -> Moment { Moment.epoch() + 1h * count }
pub fn hour_of(at: Moment) -> Int { (at - hour(0)) / 1h }
pub fn name(number: Int) -> ItemName { ItemName { repository: home, number } }

pub fn did(at: Int, by: Account, deed: Deed) -> Entry {
  Entry { at: hour(at), by, deed, is_in_order: true, is_in_review: deed is :review(_, _) }
}

pub fn said(at: Int, by: Account, body: Str) -> Entry { did(at, by, :comment(body)) }

pub fn said_on_a_line(at: Int, by: Account, body: Str) -> Entry {
  Entry { ..said(at, by, body), is_in_order: false, is_in_review: true }
}

// An item that Bob opened at hour 0, and that was read at hour 1000.
pub fn item(number: Int, entries: [Entry], body: Str = "") -> Item {
  version = Version { updated_at: hour(0), head: latest_commit }
  Item {
    summary: Summary { number, title: "Crash", body, author: bob, created_at: hour(0), version },
    timeline: Timeline { version, read_at: hour(1000), entries, is_legacy: false },
  }
}

pub fn failed(at: Int, check: Str = "test") -> CheckResult {
  CheckResult { name: check, at: hour(at), has_failed: true }
}

pub fn passed(at: Int) -> CheckResult { CheckResult { ..failed(at), has_failed: false } }

// `head` is the commit that they were for.
pub fn with_checks(subject: Item, results: [CheckResult], head: Str = latest_commit) -> Item {
  Item { ..subject, checks: Checks { head, read_at: hour(1000), results } }
}

pub fn project_of(items: [Item]) -> Project {
  Project {
    repository: home,
    listed_at: hour(1000),
    items: Map.of(items, item => (item.summary.number, item)),
  }
}

pub fn standing_of(number: Int, all: [Standing]) -> Standing {
  all.first_where(each => each.number == number) else panic("its timeline has been read")
}
