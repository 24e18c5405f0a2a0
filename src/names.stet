// The names of projects and of their items.
import bytes { Bytes }

const name_characters = ascii_set_where(c => c is 'a'..='z' | '0'..='9' | '-' | '_' | '.')

fn is_name(text: Str) -> Bool {
  text.skip(0, name_characters) == text.size and text is not "" | "." | ".."
}

// The tracker ignores case in names, so these are kept in lower case.
type Name = Text where is_name(it)

pub data Repository { owner: Name, name: Name }
pub Repository is Bytes

// Reads "owner/name".
pub fn Repository.parse(text: Str) -> Repository? {
  lower = text.lower_ascii()
  (owner, name) = lower.cut('/')
  Repository { owner: try Name.of(owner), name: try Name.of(try name) }
}

pub Repository is Shown {
  fn text(self) -> Text { "{@owner}/{@name}" }
}

// An issue or a pull request.
pub data ItemName { repository: Repository, number: Int }

// Reads "#12", which is in `home`, or "owner/name#12", or the address of an item's web page.
pub fn ItemName.parse(text: Str, home: Repository) -> ItemName? {
  (place, after_hash) = text.cut('#')
  (repository, digits) = match place.split('/').list() {
    [""] => (home, try after_hash)
    [_, _] => (try Repository.parse(place), try after_hash)
    ["https:", "", _, owner, name, "issues" | "pull", number, ..] =>
      (try Repository.parse("{owner}/{name}"), number)
    else => return none
  }

  ItemName { repository, number: try Int.of(try digits.parse_digits(10)) }
}

// The shortest way to write this name in `home`.
pub fn ItemName.seen_from(self, home: Repository) -> Text {
  if @repository == home { "#{@number}" } else { "{@repository}#{@number}" }
}
