// whose-turn OWNER/NAME [--time 1h] [--config FILE] [--all]
// whose-turn OWNER/NAME --aside 4,9 [--until 2027-03-01]
// whose-turn OWNER/NAME --back 4,9
//
// Finds which of a project's open items are waiting on its maintainer, and fits the oldest into the
// time available.
import cli
import error
import io
import settings
import time
import ./api { Api }
import ./cache
import ./exit_codes
import ./fetching { fetch }
import ./list_command { print_list }
import ./mark_commands { bring_back, set_aside }
import ./options { Options }
import ./state

// Every call goes through the two functions whose claims keep to the rate limit.
claim never uses network except [fetch]
claim never uses network except [Api.send_once]

pub fn main() -> u8 {
  // The time is rounded down, and by less than a minute.
  claim before print_list(_, minutes, given) {
    minutes * 60 <= given.time.seconds() < (minutes + 1) * 60
  }

  // A list that fails or is incomplete never exits with 0.
  claim if print_list called and result == 0 { last print_list returned 0 }

  options = cli.read<Options>("whose-turn") catch e { return cli.report(e) }
  (home, available, command) = (
    options.repository(),
    options.minutes(),
    options.command(time.date(Clock.now())),
  ) catch e {
    return cli.report(e)
  }

  {
    match command {
      :list => print_list(home, available, options)
      :aside(numbers) => set_aside(home, numbers, options)
      :back(numbers) => bring_back(home, numbers)
    }
  } catch e {
    code = match e {
      // An `error.Error` is about a GITHUB_TOKEN that can't be sent.
      settings.Invalid(_) | error.Error(_) => exit_codes.bad_setting
      cache.Unusable(_) | state.Unusable(_) | io.Error(_) => exit_codes.failure
    }

    io.report(code, "whose-turn: {e}")
  }
}
