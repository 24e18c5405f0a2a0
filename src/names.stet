// The names of projects and of their items.
import bytes { Bytes }
import url

const name_characters = ascii_set_where(c => c is 'a'..='z' | '0'..='9' | '-' | '_' | '.')

fn is_name(text: Str) -> Bool {
  text.skip(0, name_characters) == text.size and text is not "" | "." | ".."
}

// The tracker ignores case in names, so these are kept in lower case.
type Name = Text where is_name(it)

pub data Repository { owner: Name, name: Name }
pub Repository is Bytes

// Reads "owner/name".
pub fn Repository.parse(text: Str) -> Repository? {
  lower = text.lower_ascii()
  (owner, name) = lower.cut('/')
  Repository { owner: try Name.of(owner), name: try Name.of(try name) }
}

pub Repository is Shown {
  fn text(self) -> Text { "{@owner}/{@name}" }
}

// An issue or a pull request.
pub data ItemName { repository: Repository, number: Int }

pub fn is_address(text: Str) -> Bool { text.contains("://") or text.starts_with("www.") }

// An address's host and port, in one spelling.
fn host_of(address: Str) -> (Text, u16)? {
  parts = try url.parse(address)
  host = try parts.normalized_host()
  (host.trim_prefix("www."), parts.port else 443)
}

fn is_host_of(page: Str, host: Str) -> Bool {
  host_of(page) is some(own) and host_of("https://{host}") == own
}

// Reads "#12", which is in `home`, or "owner/name#12", or the address of an item's web page on the
// same host as `page`.
pub fn ItemName.parse(text: Str, home: Repository, page: Str = "") -> ItemName? {
  (place, after_hash) = text.cut('#')
  (repository, digits) = match place.split('/').list() {
    [""] => (home, try after_hash)
    [_, _] => (try Repository.parse(place), try after_hash)
    ["https:", "", host, owner, name, "issues" | "pull", number, ..] if is_host_of(page, host) =>
      (try Repository.parse("{owner}/{name}"), number)
    else => return none
  }

  ItemName { repository, number: try Int.of(try digits.parse_digits(10)) }
}

// The shortest way to write this name in `home`.
pub fn ItemName.seen_from(self, home: Repository) -> Text {
  if @repository == home { "#{@number}" } else { "{@repository}#{@number}" }
}
