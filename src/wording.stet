// Reads a comment's Markdown for questions, promises, votes and links to blockers. It goes by
// question marks and a few English phrases.
import unicode
import ./names { ItemName, Repository }
import ./prose
import ./turns { Tone }

const request_verbs: [Str] = [
  "add", "attach", "check", "confirm", "describe", "explain", "fix", "include", "paste", "post",
  "provide", "rebase", "retest", "run", "send", "share", "test", "try", "update",
]

const requests: [Str] = ["can you", "could you", "would you", "let me know"]
const nudges: [Str] = ["any update", "any updates", "any news", "any progress", "eta"]

const votes: [Str] = ["+1", ":+1:", "👍", "👍\u{fe0f}", "me too", "same here", "bump"]
const vote_endings = ascii_set(".!")

// "Will fix" and "working on it" are about the writer if they begin a clause, or follow one of
// these.
const own_subjects: [Str] = [
  "i", "i'm", "im", "i've", "we", "we're", "we've", "ok", "okay", "sure", "thanks", "yes",
]

const conjunctions: [Str] = ["and", "as", "because", "but", "since", "so"]

const fillers: [Str] = [
  "already", "also", "am", "are", "be", "been", "being", "even", "have", "just", "now", "started",
  "still",
]

// These tell "definitely" and "happily" from Emily and Kelly.
const adverb_endings: [Str] = [
  "adily", "arily", "bly", "cally", "ckily", "dly", "eally", "early", "easily", "fely", "fully",
  "ghly", "gly", "ially", "icely", "kely", "kly", "mally", "nally", "nly", "ously", "perly", "ply",
  "ppily", "rally", "rely", "sely", "tally", "tely", "tly", "truly", "ually", "vely", "wly",
]

// How many words before a phrase can change its sense.
const reach = 8

const blocking_verbs: [Str] = ["blocked", "depend", "depends", "waiting"]
const denial_openers: [Str] = ["do", "does", "has", "no", "will"]
const punctuation = ascii_set("*_-()[]<>\",:;.!?")
const closing_marks = ascii_set("*_)\"")

// What stands before a word. A pause is whatever starts a clause, other than a "(".
type Gap { starts_clause: Bool = false, has_pause: Bool = false, ends_in_code: Bool = false }

// The words are in lower case, without the punctuation around them. `gaps` leaves out plain spaces.
type Sentence {
  words: List<Text> = [],
  gaps: Map<Int, Gap> = Map(),
  is_question: Bool = false,
  // It only begins with "will" because a line was wrapped there.
  is_wrapped: Bool = false,
}

// Words such as "still" and "really", mentions and emoji don't change what a clause says.
fn is_filler(word: Str) -> Bool {
  fillers.has(word)
    or (word.ends_with("ly") and word != "only")
    or word.starts_with("@")
    or not word.is_ascii()
}

fn is_adverb(word: Str) -> Bool { adverb_endings.any(ending => word.ends_with(ending)) }

// A name that `is_filler` would take for an adverb or an emoji.
fn is_disguised_name(word: Str) -> Bool {
  (word.ends_with("ly") and not is_adverb(word))
    or unicode.nfc(word).chars.any(c => c.utf8_size() > 1 and unicode.is_letter(c))
}

fn is_symbol(word: Str) -> Bool {
  not word.is_ascii() and not word.chars.any(unicode.is_letter)
}

fn is_denial(word: Str) -> Bool {
  word is "not" | "never" | "cannot" | "longer" or word.ends_with("n't")
}

fn Sentence.gap(self, at: Int) -> Gap { @gaps.get(at) else Gap {} }
fn Sentence.last_gap(edit self) -> edit Gap { @gaps.get_or_insert(@words.size, Gap {}) }

fn Sentence.add(edit self, raw: Str) {
  if raw == prose.code_mark {
    @last_gap().ends_in_code = true
    return
  }

  if raw.starts_with("(") {
    edit gap = @last_gap()
    gap = Gap { starts_clause: true, has_pause: gap.has_pause }
    if raw == "(" { return }
  }

  word = raw.trim_chars(punctuation)
  if not word.is_empty() { @words.push(word) }

  ending = raw.trim_chars(closing_marks).bytes.last()
  if conjunctions.has(word) or word is "" | "–" | "—" | "…" or ending is some(',' | ':' | ';') {
    // Closing marks by themselves may only be wrapping the code.
    edit gap = @last_gap()
    gap = Gap {
      starts_clause: true,
      has_pause: true,
      ends_in_code: gap.ends_in_code and ending is none,
    }
  }
}

// Three dots part words as a dash does, except in an address.
fn Sentence.add_parted(edit self, raw: Str) {
  if names.is_address(raw) { return @add(raw) }
  for index, piece in raw.replace("...", "…").split_text("…").list() {
    if index > 0 { @add("…") }
    @add(piece)
  }
}

// The words that lead up to the one at `at` in its clause, without the fillers.
fn Sentence.lead_up(self, at: Int) -> List<Text> {
  var start = at
  while start > max(0, at - reach) and not @gap(start).starts_clause { start -= 1 }
  @words[start..at].filter(word => not is_filler(word))
}

fn Sentence.says(self, phrases: [Str]) -> Bool {
  text = " {@words.join(" ")} "
  phrases.any(phrase => text.contains(" {phrase} "))
}

// What follows a promise, up to the next "please", is for the writer to do.
fn Sentence.pleads(self) -> Bool {
  if not @words.has("please") { return false }

  var is_in_promise = false
  for at, word in @words {
    is_in_promise = word != "please" and (is_in_promise or @promises_at(at))
    if request_verbs.has(word) and not is_in_promise { return true }
  }

  false
}

fn Sentence.is_request(self) -> Bool {
  @is_question
    or @says(requests)
    or @pleads()
    or (@says(["need more"]) and not @says(["need more time"]))
}

// `words` are what follows "I will".
fn is_undertaking(words: [Text]) -> Bool {
  verb = words.find_where(word => not is_filler(word)) else words.size
  words[verb..] is not ["not" | "never", ..] | ["wait", "for", "you" | "your", ..]
}

// Whether a name or code comes before the word at `at`, with at most some adverbs between. A
// mention may only say whom the writer is talking to.
fn Sentence.follows_name(self, at: Int) -> Bool {
  for start in reverse max(0, at - reach)..=at {
    if @gap(start).ends_in_code { return true }
    if start == 0 or @gap(start).starts_clause { break }

    word = @words[start - 1]
    if word.starts_with("@") { break }
    if not fillers.has(word) and not is_adverb(word) { return is_disguised_name(word) }
  }

  false
}

// Whether the "will" at `at` says what the writer will do, though it doesn't follow "I".
fn Sentence.is_own_will(self, at: Int) -> Bool {
  rest = @words[at + 1..]
  previous = @words[..at].last_where(word => word == "…" or not is_symbol(word))
  if previous == "…" or (previous is none and not @is_wrapped) {
    return is_undertaking(rest) and rest is not ["will", ..] and not @follows_name(at)
  }

  if rest is not ["fix" | "look", ..] { return false }
  @lead_up(at) is [.., "i" | "we"] or (@has_own_subject(at) and not @follows_name(at))
}

fn Sentence.has_own_subject(self, at: Int) -> Bool {
  own_subjects.has(@lead_up(at).last() else "i")
}

fn Sentence.promises_at(self, at: Int) -> Bool {
  match @words[at..] {
    ["i'll", ..] => is_undertaking(@words[at + 1..])
    ["i", "will", ..] => is_undertaking(@words[at + 2..])
    ["i'm", "going", "to", ..] => is_undertaking(@words[at + 3..])
    ["we'll", "fix" | "look", ..] => true
    ["will", ..] => @is_own_will(at)
    ["let", "me", "look", ..] => not is_denial(@lead_up(at).last() else "")
    ["looking", "into", ..] | ["working", "on", ..] => @has_own_subject(at)
    else => false
  }
}

fn Sentence.is_promise(self) -> Bool {
  for at in 0..@words.size {
    if @promises_at(at) { return true }
  }

  false
}

const respellings: [(Str, Str)] = [("’", "'"), ("](", " "), ("—", " — "), ("–", " – ")]

fn respelled(line: Str) -> Text {
  var text = line.lower_ascii()
  for (written, plain) in respellings {
    if text.contains(written) { text = text.replace(written, plain) }
  }

  text
}

// A line ends a sentence, unless an entry of a list comes next, as in "Blocked by:\n- #3".
fn sentences(body: Str) -> List<Sentence> {
  var found = List<Sentence>(), current = Sentence {}
  for line in prose.own_lines(body) {
    if not (line.starts_with("- ") or line.starts_with("* ")) {
      is_wrapped = line.starts_with("will") and current != Sentence {}
      found.push(replace(edit current, Sentence { is_wrapped }))
    }

    has_dots = line.contains("...") or line.contains("…")
    for raw in respelled(line).words() {
      if has_dots { current.add_parted(raw) } else { current.add(raw) }
      ending = raw.trim_chars(closing_marks)
      current.is_question = ending.ends_with("?") or ending.ends_with("?!")
      if current.is_question or ending.ends_with(".") or ending.ends_with("!") {
        found.push(replace(edit current, Sentence {}))
      }
    }
  }

  found.push(current)
  found
}

// "Can you send the log? I'll look then" is a request, since the promise depends on it.
pub fn maintainer_tone(body: Str) -> Tone {
  said = sentences(body)
  if said.any(sentence => sentence.is_request()) { return :asks }
  if said.any(sentence => sentence.is_promise()) { :promises } else { :tells }
}

// "Any update?" isn't a question here, or "Not yet" would hand the turn to whoever asked.
pub fn contributor_tone(body: Str) -> Tone {
  if not body.has('?') { return :tells }
  asks = sentences(body).any(sentence => sentence.is_question and not sentence.says(nudges))
  if asks { :asks } else { :tells }
}

pub fn is_vote(body: Str) -> Bool {
  text = unicode.trim(body).trim_end_chars(vote_endings)
  votes.any(vote => text.equals_no_case_ascii(vote))
}

pub type Link = blocked_by(ItemName) | no_longer_blocked_by(ItemName)

// The items that `words` begins with, as in "issue #3 and #4". An address that names none doesn't
// end the list.
fn leading_items(words: [Text], home: Repository, page: Str) -> List<ItemName> {
  var items = List<ItemName>()
  for word in words {
    if word is "and" | "issue" | "pr" { continue }
    match ItemName.parse(word, home, page) {
      some(item) => items.push(item)
      none => if not names.is_address(word) { break }
    }
  }

  items
}

// As in "I don't think that it's" or "not sure if we're".
fn is_doubt(words: [Text]) -> Bool {
  denial = words.find_where(word => is_denial(word)) else return false
  words[denial + 1..] is ["think" | "believe" | "sure" | "seem", ..]
}

// The item that's named straight before the verb at `at`, as in "#3 is no longer blocked".
fn Sentence.subject_of(self, at: Int, home: Repository, page: Str) -> ItemName? {
  for index, word in reverse @words[..at] {
    if @gap(index + 1).has_pause { break }
    if ItemName.parse(word, home, page) is some(item) { return item }

    denies = is_denial(word) or (denial_openers.has(word) and is_denial(@words[index + 1]))
    is_slight = word == "is" or fillers.has(word) or is_adverb(word)

    // A link's text may name an item though its address doesn't.
    if not (denies or is_slight or names.is_address(word)) { break }
  }

  none
}

// `body` was written on the item `own`, whose address is `page`.
pub fn links(body: Str, own: ItemName, page: Str) -> List<Link> {
  home = own.repository
  var found = List<Link>()
  for sentence in sentences(body) {
    if sentence.is_question { continue }
    for at, word in sentence.words {
      if not blocking_verbs.has(word) { continue }
      ["by" | "on" | "for", ..] = sentence.words[at + 1..] else continue
      lead_up = sentence.lead_up(at)
      if lead_up is [.., "was" | "were"] or is_doubt(lead_up) { continue }
      if sentence.subject_of(at, home, page) is some(subject) and subject != own { continue }

      is_denied = is_denial(lead_up.last() else "")
      for item in leading_items(sentence.words[at + 2..], home, page) {
        found.push(if is_denied { :no_longer_blocked_by(item) } else { :blocked_by(item) })
      }
    }
  }

  found
}
