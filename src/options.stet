// The command line, and the config file that it names.
import cli
import settings
import system
import time
import ./config { Config }
import ./evening { Minutes }
import ./names { Repository }

// Lists the items that have waited longest on a project's maintainer, to fit one evening.
pub data Options {
  project: Text,
  time: Duration = 1h,  // the time that you have, such as 45m or 1h30m
  config: cli.File?,    // your estimates, if they aren't in ./whose-turn.json
  all: Bool,            // list every open item and whose turn it is
  aside: Text?,         // set these items aside, as in 4,9
  until: time.Date?,    // with --aside, the date on which they come back
  back: Text?,          // end these items' marks
}

pub Options is cli.Cli {
  project as "PROJECT",
  time as "-t --time",
  config as "-c --config",
  aside as "--aside ITEMS",
  until as "--until DATE",
  back as "--back ITEMS"
}

fn mistake(message: Str) -> cli.Error { cli.invalid("whose-turn", system.unquoted_line(message)) }

pub fn Options.repository(self) -> Repository {
  Repository.parse(@project) else fail mistake("PROJECT has to be OWNER/NAME")
}

pub fn Options.minutes(self) -> Minutes {
  Minutes.of(@time / 1m) else fail mistake("--time has to be at least a minute")
}

pub fn Options.read_config(self) -> Config {
  if @config is some(named) { return settings.json_file<Config>(named.path()) }
  settings.json_file_if_exists<Config>("whose-turn.json") else Config {}
}

// Reads "4,9,4" as 4 and 9.
fn item_numbers(text: Str) -> List<Int>? {
  var numbers = Set<Int>()
  for digits in text.split(',') {
    number = try Int.of(try digits.parse_digits(10))
    if number == 0 { return none }
    numbers.add(number)
  }

  numbers.keys()
}

pub type Command = list | aside(numbers: List<Int>) | back(numbers: List<Int>)

pub fn Options.command(self, today: time.Date) -> Command {
  var given = List<Text>()
  if @aside is not none { given.push("--aside") }
  if @back is not none { given.push("--back") }
  if @all { given.push("--all") }
  if given.size > 1 { fail mistake("{given.join(" and ")} can't be used together") }
  if @until is some(date) {
    if @aside is none { fail mistake("--until needs --aside") }
    if date <= today {
      fail mistake("--until has to be after today, which is {today} in UTC")
    }
  }

  items = @aside else @back else return :list
  numbers = item_numbers(items) else fail mistake("{given[0]} takes items' numbers, as in 4,9")
  if @aside is none { :back(numbers) } else { :aside(numbers) }
}
