// Splits what a comment's writer says into sentences, clauses and words. wording.stet reads them.
import ./names
import ./prose

// Three dots, however they're written, are kept as this word. With no space after them they don't
// end the sentence, but what follows may read as a new one, as in "Hmm...will do".
pub const ellipsis = "…"

const conjunctions: [Str] = ["and", "as", "because", "but", "since", "so"]
const respellings: [(Str, Str)] = [("’", "'"), ("](", " "), ("—", " — "), ("–", " – ")]
const punctuation = ascii_set("*_-()[]<>\",:;.!?")
const closing_marks = ascii_set("*_)\"")

// What stands between two words. A pause is whatever starts a clause, other than a "(".
pub data Gap { starts_clause: Bool = false, has_pause: Bool = false, ends_in_code: Bool = false }

// The words are in lower case, without the punctuation around them. `gaps` leaves out plain spaces.
pub type Sentence {
  pub readonly words: List<Text> = [],
  gaps: Map<Int, Gap> = Map(),
  pub readonly is_question: Bool = false,
  // It only begins with "will" because a line was wrapped there.
  pub readonly is_wrapped: Bool = false,
}

// What stands before the word at `at`.
pub fn Sentence.gap(self, at: Int) -> Gap { @gaps.get(at) else Gap {} }

fn Sentence.last_gap(edit self) -> edit Gap { @gaps.get_or_insert(@words.size, Gap {}) }

fn Sentence.add(edit self, raw: Str) {
  if raw == prose.code_mark {
    @last_gap().ends_in_code = true
    return
  }

  if raw.starts_with("(") {
    edit gap = @last_gap()
    gap = Gap { starts_clause: true, has_pause: gap.has_pause }
    if raw == "(" { return }
  }

  word = raw.trim_chars(punctuation)
  if not word.is_empty() { @words.push(word) }

  ending = raw.trim_chars(closing_marks).bytes.last()
  if conjunctions.has(word) or word is "" | "–" | "—" | "…" or ending is some(',' | ':' | ';') {
    // Closing marks by themselves may only be wrapping the code.
    edit gap = @last_gap()
    gap = Gap {
      starts_clause: true,
      has_pause: true,
      ends_in_code: gap.ends_in_code and ending is none,
    }
  }
}

// Three dots part words as a dash does, except in an address.
fn Sentence.add_parted(edit self, raw: Str) {
  if names.is_address(raw) { return @add(raw) }
  for index, piece in raw.replace("...", "…").split_text("…").list() {
    if index > 0 { @add(ellipsis) }
    @add(piece)
  }
}

fn respelled(line: Str) -> Text {
  var text = line.lower_ascii()
  for (written, plain) in respellings {
    if text.contains(written) { text = text.replace(written, plain) }
  }

  text
}

// A line ends a sentence, unless an entry of a list comes next, as in "Blocked by:\n- #3".
pub fn sentences(body: Str) -> List<Sentence> {
  var found = List<Sentence>(), current = Sentence {}
  for line in prose.own_lines(body) {
    if not (line.starts_with("- ") or line.starts_with("* ")) {
      is_wrapped = line.starts_with("will") and current != Sentence {}
      found.push(replace(edit current, Sentence { is_wrapped }))
    }

    has_dots = line.contains("...") or line.contains("…")
    for raw in respelled(line).words() {
      if has_dots { current.add_parted(raw) } else { current.add(raw) }
      ending = raw.trim_chars(closing_marks)
      current.is_question = ending.ends_with("?") or ending.ends_with("?!")
      if current.is_question or ending.ends_with(".") or ending.ends_with("!") {
        found.push(replace(edit current, Sentence {}))
      }
    }
  }

  found.push(current)
  found
}
