// Finds what a comment's writer says in their own voice, leaving out Markdown's code, quotations,
// headings and hidden <!-- text -->.

const code_indent = 4
const shortest_fence = 3
const span_marks = ascii_set("`<")
const digits = ascii_set("0123456789")

// This is left, between spaces, where a span of code was.
pub const code_mark = "\u{fffc}"

// The run of backticks or tildes that `text` begins with, which may be empty.
fn leading_marks(text: Str) -> Str { text[..max(text.skip(0, "`"), text.skip(0, "~"))] }

// A span of code ends at the next run of just as many backticks.
fn after_span(inside: Str, backticks: Int) -> Str? {
  var rest = inside
  loop {
    start = try rest.find('`')
    end = rest.skip(start, "`")
    rest = rest[end..]
    if end - start == backticks { return rest }
  }
}

// Leaves out code and hidden text. A mark that's never closed is kept, as Markdown does.
fn without_spans(paragraph: Str) -> Text {
  var kept = "", rest = paragraph, may_hide = true
  while rest.find_in(span_marks) is some(start) {
    kept.add(rest[..start])
    rest = rest[start..]
    mark = if rest.starts_with("`") { leading_marks(rest) } else { "<" }
    rest = rest[mark.size..]

    var after: Str? = none
    if mark != "<" {
      after = after_span(rest, mark.size)
    } else if may_hide and rest.starts_with("!--") {
      after = rest.cut_text("-->").1
      may_hide = after is not none  // A search that failed would fail again for each later mark.
    }

    kept.add(if after is none { mark } else if mark == "<" { " " } else { " {code_mark} " })
    rest = after else rest
  }

  kept + rest
}

// What follows "- " or "1. ", or none if the line isn't an entry of a list.
fn after_bullet(line: Str) -> Str? {
  (bullet, rest) = line.cut(' ')
  number_size = bullet.skip(0, digits)
  is_numbered = number_size > 0 and bullet[number_size..] is "." | ")"
  if is_numbered or bullet is "-" | "*" | "+" { (try rest).trim_start() } else { none }
}

// "```make```" is a span of code, and not the start of a block.
fn opening_fence(text: Str) -> Str? {
  marks = leading_marks(text)
  is_span = marks.starts_with("`") and text[marks.size..].has('`')
  if marks.size >= shortest_fence and not is_span { marks } else { none }
}

type Place = prose | fenced(marks: Text) | hidden

pub fn own_lines(body: Str) -> List<Text> {
  var own = "", paragraph = "", place = Place.prose
  var margin = 0  // How far the entry of a list that we're in indents its content.
  for raw in body.replace("\t", " ".repeat(code_indent)).lines() {
    line = raw.trim()
    indent = raw.skip(0, " ")
    is_indented = not line.is_empty() and indent >= margin + code_indent
    if place is :fenced(marks) {
      if line.starts_with(marks) and line == leading_marks(line) and not is_indented {
        place = :prose
      }

      continue
    }

    if place == :hidden or (line.starts_with("<!--") and not is_indented) {
      (_, after) = line.cut_text("-->")
      place = if after is none { :hidden } else { :prose }
      own.add(without_spans(replace(edit paragraph, "")) + without_spans("{after else ""}\n"))
      continue
    }

    if is_indented {
      // It's code, unless it carries on a paragraph.
      if not paragraph.is_empty() { paragraph.add("{line}\n") }
      continue
    }

    content = after_bullet(line) else line
    is_entry = content.size < line.size
    if is_entry {
      margin = indent + line.size - content.size
    } else if not line.is_empty() {
      margin = min(margin, indent)
    }

    if opening_fence(content) is some(marks) { place = :fenced(marks) }
    is_heading = content.starts_with("# ") or content.starts_with("##")
    is_own = place == :prose and not content.starts_with(">") and not is_heading
    if is_entry or line.is_empty() or not is_own {
      own.add(without_spans(replace(edit paragraph, "")))
    }

    if line.is_empty() { own.add("\n") } else if is_own { paragraph.add("{line}\n") }
  }

  own.add(without_spans(paragraph))
  own.lines().map(line => "{line}")
}
