// What the maintainer says about the project: who is who, and how long things take.
import json { Json }
import ./evening { Minutes }

fn is_item_number(text: Str) -> Bool { text.to_int() is some(n) and n > 0 and text == "{n}" }

pub data Estimates {
  issue: Minutes = 15,
  pull_request: Minutes = 30,
  labels: Map<Text, Minutes> = Map(),
  items: Map<Text, Minutes> = Map(),
} where items.all((number, _) => is_item_number(number)), "an item is named by its number alone"

pub data Config {
  // If this is empty, the maintainers are the owner and those whom the tracker calls members.
  maintainers: List<Text> = [],
  // Accounts that are robots, though the tracker takes them for people.
  robots: List<Text> = [],
  details_labels: List<Text> = [
    "needs info",
    "needs more info",
    "more information needed",
    "needs reproduction",
    "waiting for response",
  ],
  aside_labels: List<Text> = [],
  minutes: Estimates = Estimates {},
}

pub Config is Json

// Projects write the same label as "Needs info" and as "needs-info".
fn label_key(label: Str) -> Text { label.lower_ascii().replace("-", " ").replace("_", " ") }

fn has_label(labels: [Text], wanted: Str) -> Bool {
  labels.any(label => label_key(label) == label_key(wanted))
}

pub fn Config.asks_for_details(self, label: Str) -> Bool { has_label(@details_labels, label) }
pub fn Config.sets_aside(self, label: Str) -> Bool { has_label(@aside_labels, label) }

// The item's own estimate, or else the longest of its labels', or else the one for its kind.
pub fn Estimates.for_item(self, number: Int, labels: [Text], is_pull_request: Bool) -> Minutes {
  if @items.get("{number}") is some(minutes) { return minutes }
  by_label = @labels.filter_map((label, minutes) => {
    if has_label(labels, label) { some(minutes) } else { none }
  })

  by_label.max() else if is_pull_request { @pull_request } else { @issue }
}
