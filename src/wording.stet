// Reads a comment's Markdown for questions, promises and links to blockers. It goes by question
// marks and a few English phrases.
import ./names { ItemName, Repository }
import ./prose
import ./turns { Tone }

const request_verbs: [Str] = [
  "add", "attach", "check", "confirm", "describe", "explain", "fix", "include", "paste", "post",
  "provide", "rebase", "retest", "run", "send", "share", "test", "try", "update",
]

const requests: [Str] = ["can you", "could you", "would you", "let me know", "need more"]
const promises: [Str] = ["i'll", "i will", "will fix", "will look", "looking into", "working on"]
const nudges: [Str] = ["any update", "any updates", "any news", "any progress", "eta"]

const blocking_verbs: [Str] = ["blocked", "depend", "depends", "waiting"]
const punctuation = ascii_set("*_-()[]<>\",:;.!?")
const closing_marks = ascii_set("*_)\"")

// The words are in lower case, without the punctuation around them.
type Sentence { words: List<Text> = [], is_question: Bool = false }

fn Sentence.says(self, phrases: [Str]) -> Bool {
  text = " {@words.join(" ")} "
  phrases.any(phrase => text.contains(" {phrase} "))
}

fn Sentence.is_request(self) -> Bool {
  @is_question or @says(requests) or (@says(["please"]) and @says(request_verbs))
}

// A line ends a sentence, unless an entry of a list comes next, as in "Blocked by:\n- #3".
fn sentences(body: Str) -> List<Sentence> {
  var found = List<Sentence>(), current = Sentence {}
  for line in prose.own_lines(body) {
    if not (line.starts_with("- ") or line.starts_with("* ")) {
      found.push(replace(edit current, Sentence {}))
    }

    for raw in line.replace("’", "'").replace("](", " ").lower_ascii().words() {
      word = raw.trim_chars(punctuation)
      if not word.is_empty() { current.words.push(word) }

      ending = raw.trim_chars(closing_marks)
      current.is_question = ending.ends_with("?") or ending.ends_with("?!")
      if current.is_question or ending.ends_with(".") or ending.ends_with("!") {
        found.push(replace(edit current, Sentence {}))
      }
    }
  }

  found.push(current)
  found
}

// "Can you send the log? I'll look then" is a request, since the promise depends on it.
pub fn maintainer_tone(body: Str) -> Tone {
  said = sentences(body)
  if said.any(sentence => sentence.is_request()) { return :asks }
  if said.any(sentence => sentence.says(promises)) { :promises } else { :tells }
}

// "Any update?" isn't a question here, or "Not yet" would hand the turn to whoever asked.
pub fn contributor_tone(body: Str) -> Tone {
  asks = sentences(body).any(sentence => sentence.is_question and not sentence.says(nudges))
  if asks { :asks } else { :tells }
}

pub type Link = blocked_by(ItemName) | no_longer_blocked_by(ItemName)

// The items that `words` begins with, as in "issue #3 and #4".
fn leading_items(words: [Text], home: Repository) -> List<ItemName> {
  var items = List<ItemName>()
  for word in words {
    if word is "and" | "issue" | "pr" { continue }
    items.push(ItemName.parse(word, home) else break)
  }

  items
}

pub fn links(body: Str, home: Repository) -> List<Link> {
  var found = List<Link>()
  for sentence in sentences(body) {
    if sentence.is_question { continue }
    for at, word in sentence.words {
      if not blocking_verbs.has(word) { continue }
      ["by" | "on" | "for", ..] = sentence.words[at + 1..] else continue
      for item in leading_items(sentence.words[at + 2..], home) {
        match sentence.words[..at] {
          [.., "was" | "were"] => {}
          [.., "not" | "longer" | "isn't" | "doesn't"] => found.push(:no_longer_blocked_by(item))
          else => found.push(:blocked_by(item))
        }
      }
    }
  }

  found
}
