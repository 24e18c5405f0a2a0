// Reads a comment's Markdown for questions, promises, votes and links to blockers. It goes by
// question marks and a few English phrases.
import unicode
import ./names { ItemName, Repository }
import ./sentences { Sentence, ellipsis, sentences }
import ./turns { Tone }

// ## Words

const fillers: [Str] = [
  "already", "also", "am", "are", "be", "been", "being", "even", "have", "just", "now", "started",
  "still",
]

// These tell "definitely" and "happily" from Emily and Kelly.
const adverb_endings: [Str] = [
  "adily", "arily", "bly", "cally", "ckily", "dly", "eally", "early", "easily", "fely", "fully",
  "ghly", "gly", "ially", "icely", "kely", "kly", "mally", "nally", "nly", "ously", "perly", "ply",
  "ppily", "rally", "rely", "sely", "tally", "tely", "tly", "truly", "ually", "vely", "wly",
]

// How many words before a phrase can change its sense.
const reach = 8

// Words such as "still" and "really", which can come anywhere without changing what a clause says.
fn is_filler(word: Str) -> Bool {
  fillers.has(word)
    or (word.ends_with("ly") and adverb_endings.any(ending => word.ends_with(ending)))
}

// What a word's spelling says about it.
type Kind =
  | filler
  | mention  // "@bob"
  | name     // "Emily" or "José". Most names can't be told by their spelling, and count as plain.
  | emoji    // Or any other symbol outside ASCII, by itself or stuck to a word.
  | plain

// This is much quicker than telling the other kinds apart.
fn is_plain(word: Str) -> Bool {
  word.is_ascii() and not (word.starts_with("@") or word.ends_with("ly") or fillers.has(word))
}

fn kind_of(word: Str) -> Kind {
  if is_plain(word) { return :plain }
  if word.starts_with("@") { return :mention }
  if is_filler(word) { return :filler }
  is_name = word.ends_with("ly")
    or unicode.nfc(word).chars.any(c => c.utf8_size() > 1 and unicode.is_letter(c))
  if is_name { :name } else { :emoji }
}

// The phrases here are made of plain words, so other kinds are skipped in matching them. "Only" is
// kept, since "not only blocked by" denies nothing.
fn may_be_in_phrase(word: Str) -> Bool { is_plain(word) or word == "only" }

fn is_denial(word: Str) -> Bool {
  word is "not" | "never" | "cannot" | "longer" or word.ends_with("n't")
}

// The words that lead up to the one at `at` in its clause, and may be a part of its phrase.
fn lead_up(sentence: Sentence, at: Int) -> List<Text> {
  var start = at
  while start > max(0, at - reach) and not sentence.gap(start).starts_clause { start -= 1 }
  sentence.words[start..at].filter(word => may_be_in_phrase(word))
}

// ## Promises

// "Will fix" and "working on it" are about the writer if they begin a clause, or follow one of
// these.
const own_subjects: [Str] = [
  "i", "i'm", "im", "i've", "we", "we're", "we've", "ok", "okay", "sure", "thanks", "yes",
]

// `words` are what follows "I will".
fn is_undertaking(words: [Text]) -> Bool {
  verb = words.find_where(word => may_be_in_phrase(word)) else words.size
  words[verb..] is not ["not" | "never", ..] | ["wait", "for", "you" | "your", ..]
}

// Whether a name or code comes before the word at `at`, with only fillers between. `lead_up` leaves
// both out, but they say who will do something. A mention may only say whom the writer is talking
// to.
fn follows_name(sentence: Sentence, at: Int) -> Bool {
  for start in reverse max(0, at - reach)..=at {
    if sentence.gap(start).ends_in_code { return true }
    if start == 0 or sentence.gap(start).starts_clause { break }

    kind = kind_of(sentence.words[start - 1])
    if kind != :filler { return kind == :name }
  }

  false
}

fn is_symbol(word: Str) -> Bool {
  not word.is_ascii() and not word.chars.any(unicode.is_letter)
}

// Whether the word at `at` comes first in its sentence or after three dots, apart from any symbols.
// `sentences` keeps the dots as a word so that this can find them.
fn begins_sentence(sentence: Sentence, at: Int) -> Bool {
  previous = sentence.words[..at].last_where(word => word == ellipsis or not is_symbol(word))
  previous == ellipsis or (previous is none and not sentence.is_wrapped)
}

// Whether the "will" at `at` says what the writer will do, though it doesn't follow "I".
fn is_own_will(sentence: Sentence, at: Int) -> Bool {
  rest = sentence.words[at + 1..]
  if begins_sentence(sentence, at) {
    // In "Will will fix it", the first word is somebody's name.
    is_name = rest is ["will", ..]
    return is_undertaking(rest) and not is_name and not follows_name(sentence, at)
  }

  if rest is not ["fix" | "look", ..] { return false }
  lead_up(sentence, at) is [.., "i" | "we"]
    or (has_own_subject(sentence, at) and not follows_name(sentence, at))
}

fn has_own_subject(sentence: Sentence, at: Int) -> Bool {
  own_subjects.has(lead_up(sentence, at).last() else "i")
}

fn promises_at(sentence: Sentence, at: Int) -> Bool {
  match sentence.words[at..] {
    ["i'll", ..] => is_undertaking(sentence.words[at + 1..])
    ["i", "will", ..] => is_undertaking(sentence.words[at + 2..])
    ["i'm", "going", "to", ..] => is_undertaking(sentence.words[at + 3..])
    ["we'll", "fix" | "look", ..] => true
    ["will", ..] => is_own_will(sentence, at)
    ["let", "me", "look", ..] => not is_denial(lead_up(sentence, at).last() else "")
    ["looking", "into", ..] | ["working", "on", ..] => has_own_subject(sentence, at)
    else => false
  }
}

fn is_promise(sentence: Sentence) -> Bool {
  for at in 0..sentence.words.size {
    if promises_at(sentence, at) { return true }
  }

  false
}

// ## Requests and questions

const request_verbs: [Str] = [
  "add", "attach", "check", "confirm", "describe", "explain", "fix", "include", "paste", "post",
  "provide", "rebase", "retest", "run", "send", "share", "test", "try", "update",
]

const requests: [Str] = ["can you", "could you", "would you", "let me know"]
const nudges: [Str] = ["any update", "any updates", "any news", "any progress", "eta"]

fn says(sentence: Sentence, phrases: [Str]) -> Bool {
  text = " {sentence.words.join(" ")} "
  phrases.any(phrase => text.contains(" {phrase} "))
}

// What follows a promise, up to the next "please", is for the writer to do.
fn pleads(sentence: Sentence) -> Bool {
  if not sentence.words.has("please") { return false }

  var is_in_promise = false
  for at, word in sentence.words {
    is_in_promise = word != "please" and (is_in_promise or promises_at(sentence, at))
    if request_verbs.has(word) and not is_in_promise { return true }
  }

  false
}

fn is_request(sentence: Sentence) -> Bool {
  sentence.is_question
    or says(sentence, requests)
    or pleads(sentence)
    or (says(sentence, ["need more"]) and not says(sentence, ["need more time"]))
}

// "Can you send the log? I'll look then" is a request, since the promise depends on it.
pub fn maintainer_tone(body: Str) -> Tone {
  said = sentences(body)
  if said.any(is_request) { return :asks }
  if said.any(is_promise) { :promises } else { :tells }
}

// "Any update?" isn't a question here, or "Not yet" would hand the turn to whoever asked.
pub fn contributor_tone(body: Str) -> Tone {
  if not body.has('?') { return :tells }
  asks = sentences(body).any(sentence => sentence.is_question and not says(sentence, nudges))
  if asks { :asks } else { :tells }
}

// ## Votes

const votes: [Str] = ["+1", ":+1:", "👍", "👍\u{fe0f}", "me too", "same here", "bump"]
const vote_endings = ascii_set(".!")

pub fn is_vote(body: Str) -> Bool {
  text = unicode.trim(body).trim_end_chars(vote_endings)
  votes.any(vote => text.equals_no_case_ascii(vote))
}

// ## Links

const blocking_verbs: [Str] = ["blocked", "depend", "depends", "waiting"]
const denial_openers: [Str] = ["do", "does", "has", "no", "will"]

pub type Link = blocked_by(ItemName) | no_longer_blocked_by(ItemName)

// The items that `words` begins with, as in "issue #3 and #4". An address that names none doesn't
// end the list.
fn leading_items(words: [Text], home: Repository, page: Str) -> List<ItemName> {
  var items = List<ItemName>()
  for word in words {
    if word is "and" | "issue" | "pr" { continue }
    match ItemName.parse(word, home, page) {
      some(item) => items.push(item)
      none => if not names.is_address(word) { break }
    }
  }

  items
}

// As in "I don't think that it's" or "not sure if we're".
fn is_doubt(words: [Text]) -> Bool {
  denial = words.find_where(word => is_denial(word)) else return false
  words[denial + 1..] is ["think" | "believe" | "sure" | "seem", ..]
}

// The item that's named straight before the verb at `at`, as in "#3 is no longer blocked". This
// skips less than `lead_up` does, since after a name, a mention or an emoji the item may not be the
// subject. But it looks back past a "(", for "#3 (blocked by #2)".
fn subject_of(sentence: Sentence, at: Int, home: Repository, page: Str) -> ItemName? {
  for index, word in reverse sentence.words[..at] {
    if sentence.gap(index + 1).has_pause { break }
    if ItemName.parse(word, home, page) is some(item) { return item }

    denies = is_denial(word) or (denial_openers.has(word) and is_denial(sentence.words[index + 1]))

    // A link's text may name an item though its address doesn't.
    if not (denies or word == "is" or is_filler(word) or names.is_address(word)) { break }
  }

  none
}

// `body` was written on the item `own`, whose address is `page`.
pub fn links(body: Str, own: ItemName, page: Str) -> List<Link> {
  home = own.repository
  var found = List<Link>()
  for sentence in sentences(body) {
    if sentence.is_question { continue }
    for at, word in sentence.words {
      if not blocking_verbs.has(word) { continue }
      ["by" | "on" | "for", ..] = sentence.words[at + 1..] else continue
      before = lead_up(sentence, at)
      if before is [.., "was" | "were"] or is_doubt(before) { continue }
      if subject_of(sentence, at, home, page) is some(subject) and subject != own { continue }

      is_denied = is_denial(before.last() else "")
      for item in leading_items(sentence.words[at + 2..], home, page) {
        found.push(if is_denied { :no_longer_blocked_by(item) } else { :blocked_by(item) })
      }
    }
  }

  found
}
