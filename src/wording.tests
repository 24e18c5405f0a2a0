test "a maintainer asks with a question mark or a request" {
  body = each(
    "Which version?",
    "Thanks! **Which version is it?** That would help.",
    "Please attach the log.",
    "Two things:\n\n1. The log.\n\n    Which version?",
    "Thanks,\n    which version?",
    "- A stray ` mark\n- Which version? A second ` mark",
    "Could you try 2.1",
    "Can you send the log? I'll look then.",
  )
  expect maintainer_tone(body) == :asks
}

test "a question mark that isn't the writer's own asks nothing" {
  body = each(
    "> Does it work?\r\n\r\nIt does.",
    "See https://docs.example/?page=2 for more.",
    "Write `x?` there.",
    "```\nx = y?\n```\nThat's the cause.",
    "<!-- What did\nyou expect? -->\n### What happened?\nIt crashed.",
    "# What happened?\nIt crashed.",
    "Please be patient.",
    "",
  )
  expect maintainer_tone(body) == :tells and contributor_tone(body) == :tells
}

test "code asks nothing, however it's marked" {
  body = each("Use this:\n\n    user.admin?\n\nThat works.", "Use ``a ? b : c`` there.")
  expect maintainer_tone(body) == :tells
}

test "code doesn't hide the question that follows it" {
  code = each(
    "```\n  x = a / b\n      ~~~~^~~\n```",
    "```make clean```",
    "````\n```\n````",
    "1. ```\n   make\n   ```",
    "It begins with `<!--`.",
  )
  expect maintainer_tone("{code}\nWhich version? <!-- Thanks -->") == :asks
}

expect maintainer_tone(each("Confirmed. I’ll fix it.", "Looking into it")) == :promises
expect contributor_tone("Is this the right file?") == :asks
expect contributor_tone(each("Any update on this?", "Please fix this.")) == :tells

const home = Repository { owner: "ann", name: "kite" }
const first_item = ItemName { repository: home, number: 1 }
const page = "https://tracker.example/ann/kite/issues/1"

fn linked(body: Str) -> Text {
  links(body, first_item, page)
    .map(link => match link {
      :blocked_by(item) => "+{item.seen_from(home)}"
      :no_longer_blocked_by(item) => "-{item.seen_from(home)}"
    })
    .join(" ")
}

test "links to blockers" {
  expect linked("Blocked by #3, #4 and bob/string#5. See #6.") == "+#3 +#4 +bob/string#5"
  expect linked("**Depends on:**\n- [ ] #3\n- [ ] PR #4\n#5 is related") == "+#3 +#4"
  expect linked("Waiting for [#3](https://tracker.example/ann/kite/pull/3)") == "+#3 +#3"
  expect linked("No longer blocked by #3, but blocked on #4") == "-#3 +#4"
}

test "a mention isn't a link" {
  body =
    each("See #3", "Is it blocked by #3?", "It was blocked by #3", "> Blocked by #3", "Blocked")
  expect linked(body) == ""
}

test "a denial names no blocker" {
  body = each(
    "We don't depend on #3.",
    "It's not really blocked by #3",
    "I don't think it depends on #3",
  )
  expect not linked(body).contains("+#3")
}

expect linked("Sadly not, blocked by #3") == "+#3"
expect maintainer_tone("I need more time to review this.") == :tells

test "a promise is about what the writer will do" {
  body = each(
    "Thanks for working on this!",
    "It's still not working on Windows.",
    "I will not merge this as it is.",
    "A rebase will fix that.",
    "I'll wait for your changes.",
  )
  expect maintainer_tone(body) == :tells
}

// Whatever an earlier clause denies, it says nothing of the next.
const earlier_clauses: [Str] = [
  "",
  "Sadly not, ",
  "Not really - ",
  "I can't: ",
  "I don't think so but ",
  "Sadly not—",
  "Sadly not–",
  "Sadly not...",
  "Sadly not…",
]

const adverbs: [Str] = ["", "still", "actually", "currently just"]

test "a link is stated or denied by its own clause" {
  (stated, denied, verb) = each(
    ("", "not", "blocked by"),
    ("it's", "it's no longer", "waiting on"),
    ("we", "we don't", "depend on"),
    ("these are", "these aren’t", "waiting for"),
    ("it has been", "it has never been", "blocked on"),
    ("it will be", "it won't be", "blocked by"),
  )
  (earlier, adverb) = (each(earlier_clauses), each(adverbs))
  expect linked("{earlier}{stated} {adverb} {verb} #3") == "+#3"
  expect linked("{earlier}{denied} {adverb} {verb} #3") == "-#3"
  expect linked("{earlier}I'm not sure that {stated} {adverb} {verb} #3") == ""
}

test "the same words are a promise only if they're said of the writer" {
  (mine, other, verb) = each(
    ("I'm", "you're", "working on"),
    ("we are", "we are not", "working on"),
    ("I've been", "Bob has been", "looking into"),
    ("", "thanks for", "looking into"),
    ("", "a rebase", "will fix"),
    ("we", "nobody", "will look at"),
    ("I will", "I will not", "merge"),
    ("I'll", "I'll never", "merge"),
    ("I'm going to", "I'm not going to", "merge"),
    ("", "it won't", "let me look at"),
  )
  (earlier, adverb) = (each(earlier_clauses), each(adverbs))
  expect maintainer_tone("{earlier}{mine} {adverb} {verb} it.") == :promises
  expect maintainer_tone("{earlier}{other} {adverb} {verb} it.") == :tells
}

// What a maintainer might undertake, or refuse to.
fn any_undertaking() -> Str {
  each("fix it", "look at it", "do", "merge it", "not fix it", "wait for you", "fix it?")
}

test "each way of saying what I will do counts as the plainest does" {
  (other, plain) = each(
    (each("We'll", "we’ll"), "We will"),
    (each("I'm going to", "I’M GOING TO"), "I'll"),
    (each("Will", "will", "**Will**", "👍 Will"), "I will"),
  )
  (earlier, rest) =
    (each("", "Thanks! ", "Thanks\n\n", "Hmm...", "Use `make`. "), any_undertaking())
  expect maintainer_tone("{earlier}{other} {rest}") == maintainer_tone("{earlier}{plain} {rest}")
}

expect maintainer_tone("Thanks\nWill do") == :promises
expect maintainer_tone("{each("This change", "`make`")}\nwill break the build.") == :tells

test "a dash or three dots part any two clauses, as a dash with spaces does" {
  clauses: [Str] = [
    "yes", "I'll fix it", "will fix", "please attach", "could you", "blocked by #3", "#4 is not",
  ]
  (first, second, ending) = (each(clauses), each(clauses), each(".", "?", "...?"))
  tight = "{first}{each("—", "–", "...", "....", "…")}{second}{ending}"
  spaced = "{first} — {second}{ending}"
  expect maintainer_tone(tight) == maintainer_tone(spaced) and linked(tight) == linked(spaced)
  expect contributor_tone(tight) == contributor_tone(spaced)
}

expect linked("Blocked by https://tracker.example/ann/kite/compare/v1...v2 and #3") == "+#3"

test "whoever or whatever is named before will, it's they who will do it" {
  subject = each(
    each("Bob", "Emily", "emily", "Kelly", "Sally", "Kimberly", "Carly", "Vasily", "Gergely"),
    each("José", "Jose\u{301}", "Иван", "田中", "**Zoë**", "Bob and Emily"),
    each("`make`", "``git rebase main``", "**`make`**"),
  )
  (earlier, verb) = (each(each(earlier_clauses), "Yes ", "Thanks. "), each("fix", "look at"))
  expect maintainer_tone("{earlier}{subject} {each(adverbs)} will {verb} it.") == :tells
  expect maintainer_tone("{earlier}{subject} will merge it.") == :tells
  expect maintainer_tone("{earlier}{subject}, will {verb} it.") == :promises
  expect maintainer_tone("{earlier}{subject} (will {verb} it).") == :promises
}

test "an adverb, an emoji, a mention and hidden text name nobody who will do it" {
  word = each(
    each("really", "Definitely", "Probably", "Hopefully", "Certainly", "Happily", "Obviously"),
    each("👍", "@bob", "@emily", "<!-- Emily -->", "and"),
  )
  expect maintainer_tone("{each("", "I ", "We ", "Yes, ", "OK ")}{word} will fix it.") == :promises
}

test "beside any promise, a please asks just if it would by itself" {
  verb = each(request_verbs)
  promise = each(
    "{each("I'll", "I will", "I'm going to", "let me look and", "we'll fix and")} {verb} it",
    "{each("I'm working on", "looking into", "we will look at")} the {verb}",
  )
  (please, tone) = each(("please be patient", Tone.promises), ("please {verb} it", Tone.asks))
  for joint in [", ", " and ", ", but ", "—"] {
    expect maintainer_tone("{please}{joint}{promise}.") == tone
    expect maintainer_tone("{promise}{joint}{please}.") == tone
    expect maintainer_tone("{promise}{joint}{please}{joint}{promise}.") == tone
  }
}

expect maintainer_tone("I'll fix it, {each("could you test it", "let me know", "OK?")}") == :asks
expect maintainer_tone("I'll fix it. Attach a log, please.") == :asks

table Snippet   | text: Str {
  question      | "a ? b : c"
  promise       | "I'll fix it."
  link          | "Blocked by #9"
  backticks     | "```"
  tildes        | "~~~"
  backtick      | "`"
  comment_start | "<!--"
  comment_end   | "-->"
  blank         | ""
}

type Marking = backtick_fence | tilde_fence | listed_fence | indented | span | quoted | hidden

fn marked(marking: Marking, snippets: [Snippet]) -> Text {
  lines = snippets.map(snippet => "{snippet.text}")
  match marking {
    :backtick_fence => "````text\n{lines.join("\n")}\n````"
    :tilde_fence => "~~~~\n{lines.join("\n")}\n~~~~"
    :listed_fence => "- ````\n  {lines.join("\n  ")}\n  ````"
    :indented => "Like this:\n\n    {lines.join("\n    ")}"
    :span => "```` {lines.join(" ")} ````"
    :quoted => "> {lines.join("\n> ")}"
    :hidden => "<!--\n{lines.filter(line => line != "-->").join("\n")}\n-->"
  }
}

test "code, quotations and hidden text change nothing, whatever they hold" (
  parts: List<(Marking, List<Snippet>)>,
) {
  others = parts.map(((marking, snippets)) => marked(marking, snippets)).join("\n\n")
  own = each("Which version?", "I'll look.", "Blocked by #3")
  body = "{others}\n\n{own}\n\n{others}"
  expect maintainer_tone(body) == maintainer_tone(own)
  expect contributor_tone(body) == contributor_tone(own) and linked(body) == linked(own)
}

test "any text can be read" (body: Text) {
  _ = (maintainer_tone(body), contributor_tone(body), links(body, first_item, page))
}

// ## Votes

fn any_vote() -> Str {
  each("+1", ":+1:", "👍", "👍\u{fe0f}", "me too", "Same Here", "BUMP")
}

test "a vote may have any case, white space around it, and stops and exclamation marks at its end" {
  space = each("", " ", "\r\n\t", "\u{a0}\u{3000}")
  expect is_vote("{space}{any_vote()}{each("", ".", "!!", "!..!")}{space}")
}

test "a vote with anything more is an ordinary comment" {
  vote = any_vote()
  more = each("0", "?", ",", " !", "!?", " +1", "\n\nOn Linux.", "🏽", "<!-- a -->")
  expect not is_vote("{vote}{more}")
  expect not is_vote("{each(".", "!", "> ", "Yes. ")}{vote}")
}

test "so is any other wording" {
  expect not is_vote(each("", " ", "!", "1", "-1", "👎", "metoo", "me  too", "same", "`bump`"))
}
