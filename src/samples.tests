// A small project for tests to fill. Times are in hours.
import ./names { ItemName, Repository }
import ./project { Account, Deed, Entry, Item, Project, Summary, Timeline, Version }

pub const home = Repository { owner: "ann", name: "kite" }

pub const ann = Account { login: "Ann" }
pub const bob = Account { login: "bob" }
pub const cy = Account { login: "cy" }
pub const bot = Account { login: "stale", is_bot: true }

pub fn hour(count: Int) -> Moment { Moment.epoch() + 1h * count }
pub fn name(number: Int) -> ItemName { ItemName { repository: home, number } }

pub fn did(at: Int, by: Account, deed: Deed) -> Entry {
  Entry { at: hour(at), by, deed, is_in_order: true, is_in_review: deed is :review(_, _) }
}

pub fn said(at: Int, by: Account, body: Str) -> Entry { did(at, by, :comment(body)) }

pub fn said_on_a_line(at: Int, by: Account, body: Str) -> Entry {
  Entry { ..said(at, by, body), is_in_order: false, is_in_review: true }
}

// An item that Bob opened at hour 0, and that was read at hour 1000.
pub fn item(number: Int, entries: [Entry], body: Str = "") -> Item {
  version = Version { updated_at: hour(0), head: "abc" }
  Item {
    summary: Summary { number, title: "Crash", body, author: bob, created_at: hour(0), version },
    timeline: Timeline { version, read_at: hour(1000), entries, is_legacy: false },
  }
}

pub fn project_of(items: [Item]) -> Project {
  Project {
    repository: home,
    listed_at: hour(1000),
    items: Map.of(items, item => (item.summary.number, item)),
  }
}
