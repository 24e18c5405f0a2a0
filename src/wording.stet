// Reads a comment's Markdown for questions, promises, votes and links to blockers. It goes by
// question marks and a few English phrases.
import unicode
import ./names { ItemName, Repository }
import ./prose
import ./turns { Tone }

const request_verbs: [Str] = [
  "add", "attach", "check", "confirm", "describe", "explain", "fix", "include", "paste", "post",
  "provide", "rebase", "retest", "run", "send", "share", "test", "try", "update",
]

const requests: [Str] = ["can you", "could you", "would you", "let me know"]
const nudges: [Str] = ["any update", "any updates", "any news", "any progress", "eta"]

const votes: [Str] = ["+1", ":+1:", "👍", "me too", "same here", "bump"]
const vote_endings = ascii_set(".!")

// "Will fix" and "working on it" are about the writer if they begin a clause, or follow one of
// these.
const own_subjects: [Str] = [
  "i", "i'm", "im", "i've", "we", "we're", "we've", "ok", "okay", "sure", "thanks", "yes",
]

const conjunctions: [Str] = ["and", "as", "because", "but", "since", "so"]

const fillers: [Str] = [
  "already", "also", "am", "are", "be", "been", "being", "even", "have", "just", "now", "started",
  "still",
]

// How many words before a phrase can change its sense.
const reach = 8

const blocking_verbs: [Str] = ["blocked", "depend", "depends", "waiting"]
const punctuation = ascii_set("*_-()[]<>\",:;.!?")
const closing_marks = ascii_set("*_)\"")

// The words are in lower case, without the punctuation around them.
type Sentence { words: List<Text> = [], clause_starts: Set<Int> = Set(), is_question: Bool = false }

// Words such as "still" and "really", mentions and emoji don't change what a clause says.
fn is_filler(word: Str) -> Bool {
  fillers.has(word)
    or (word.ends_with("ly") and word != "only")
    or word.starts_with("@")
    or not word.is_ascii()
}

fn is_denial(word: Str) -> Bool {
  word is "not" | "never" | "cannot" | "longer" or word.ends_with("n't")
}

fn Sentence.add(edit self, raw: Str) {
  word = raw.trim_chars(punctuation)
  if raw.starts_with("(") { @clause_starts.add(@words.size) }
  if not word.is_empty() { @words.push(word) }
  if conjunctions.has(word)
      or word is "" | "–" | "—"
      or raw.trim_chars(closing_marks).bytes.last() is some(',' | ':' | ';') {
    @clause_starts.add(@words.size)
  }
}

// The words that lead up to the one at `at` in its clause, without the fillers.
fn Sentence.lead_up(self, at: Int) -> List<Text> {
  var start = at
  while start > max(0, at - reach) and not @clause_starts.has(start) { start -= 1 }
  @words[start..at].filter(word => not is_filler(word))
}

fn Sentence.says(self, phrases: [Str]) -> Bool {
  text = " {@words.join(" ")} "
  phrases.any(phrase => text.contains(" {phrase} "))
}

fn Sentence.is_request(self) -> Bool {
  @is_question
    or @says(requests)
    or (@says(["please"]) and @says(request_verbs))
    or (@says(["need more"]) and not @says(["need more time"]))
}

// `words` are what follows "I will".
fn is_undertaking(words: [Text]) -> Bool {
  verb = words.find_where(word => not is_filler(word)) else words.size
  words[verb..] is not ["not" | "never", ..] | ["wait", "for", "you" | "your", ..]
}

fn Sentence.is_promise(self) -> Bool {
  for at in 0..@words.size {
    promises = match @words[at..] {
      ["i'll", ..] => is_undertaking(@words[at + 1..])
      ["i", "will", ..] => is_undertaking(@words[at + 2..])
      ["will", "fix" | "look", ..] | ["looking", "into", ..] | ["working", "on", ..] =>
        own_subjects.has(@lead_up(at).last() else "i")
      else => false
    }

    if promises { return true }
  }

  false
}

// A line ends a sentence, unless an entry of a list comes next, as in "Blocked by:\n- #3".
fn sentences(body: Str) -> List<Sentence> {
  var found = List<Sentence>(), current = Sentence {}
  for line in prose.own_lines(body) {
    if not (line.starts_with("- ") or line.starts_with("* ")) {
      found.push(replace(edit current, Sentence {}))
    }

    for raw in line.replace("’", "'").replace("](", " ").lower_ascii().words() {
      current.add(raw)
      ending = raw.trim_chars(closing_marks)
      current.is_question = ending.ends_with("?") or ending.ends_with("?!")
      if current.is_question or ending.ends_with(".") or ending.ends_with("!") {
        found.push(replace(edit current, Sentence {}))
      }
    }
  }

  found.push(current)
  found
}

// "Can you send the log? I'll look then" is a request, since the promise depends on it.
pub fn maintainer_tone(body: Str) -> Tone {
  said = sentences(body)
  if said.any(sentence => sentence.is_request()) { return :asks }
  if said.any(sentence => sentence.is_promise()) { :promises } else { :tells }
}

// "Any update?" isn't a question here, or "Not yet" would hand the turn to whoever asked.
pub fn contributor_tone(body: Str) -> Tone {
  asks = sentences(body).any(sentence => sentence.is_question and not sentence.says(nudges))
  if asks { :asks } else { :tells }
}

pub fn is_vote(body: Str) -> Bool {
  text = unicode.trim(body).trim_end_chars(vote_endings)
  votes.any(vote => text.equals_no_case_ascii(vote))
}

pub type Link = blocked_by(ItemName) | no_longer_blocked_by(ItemName)

// The items that `words` begins with, as in "issue #3 and #4". An address that names none doesn't
// end the list.
fn leading_items(words: [Text], home: Repository, page: Str) -> List<ItemName> {
  var items = List<ItemName>()
  for word in words {
    if word is "and" | "issue" | "pr" { continue }
    match ItemName.parse(word, home, page) {
      some(item) => items.push(item)
      none => if not names.is_address(word) { break }
    }
  }

  items
}

// As in "I don't think that it's" or "not sure if we're".
fn is_doubt(words: [Text]) -> Bool {
  denial = words.find_where(word => is_denial(word)) else return false
  words[denial + 1..] is ["think" | "believe" | "sure" | "seem", ..]
}

// `page` is the address of the item that `body` was written on.
pub fn links(body: Str, home: Repository, page: Str) -> List<Link> {
  var found = List<Link>()
  for sentence in sentences(body) {
    if sentence.is_question { continue }
    for at, word in sentence.words {
      if not blocking_verbs.has(word) { continue }
      ["by" | "on" | "for", ..] = sentence.words[at + 1..] else continue
      lead_up = sentence.lead_up(at)
      if lead_up is [.., "was" | "were"] or is_doubt(lead_up) { continue }

      is_denied = is_denial(lead_up.last() else "")
      for item in leading_items(sentence.words[at + 2..], home, page) {
        found.push(if is_denied { :no_longer_blocked_by(item) } else { :blocked_by(item) })
      }
    }
  }

  found
}
