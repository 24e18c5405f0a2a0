// Words what went wrong in fetching.
import time
import ./api { Trouble }
import ./names { Repository }
import ./project { Project }
import ./report
import ./sync { Setback }

fn describe_trouble(trouble: Trouble) -> Text {
  match trouble {
    :rate_limited(until) => {
      advice = if api.has_token() { "" } else { " (GITHUB_TOKEN would raise it)" }
      "the rate limit is used up until {time.format(until)}{advice}"
    }
    :bad_token => "the tracker didn't accept GITHUB_TOKEN"
    :missing => "it doesn't exist, or needs a GITHUB_TOKEN that may read it"
    :refused(status) => "the tracker refused, with status {status}"
    :unavailable(reason) => "the tracker is unavailable: {reason}"
    :unreadable(reason) => "the tracker's reply makes no sense: {reason}"
  }
}

pub fn describe_setback(setback: Setback, home: Repository) -> Text {
  subject = match setback.fetch {
    :list => "{home}"
    :timeline(number) => "the timeline of #{number}"
    :blocker(name) => "the blocker {name.seen_from(home)}"
    :checks(number, _) => "the checks of #{number}"
  }

  "can't read {subject}: {describe_trouble(setback.trouble)}"
}

pub fn describe_gaps(project: Project, listed_at: Moment) -> Text {
  unread = project.unread().map(number => "#{number}")
  left_out = if unread.is_empty() { "" } else { " It leaves out {report.first_few(unread)}." }
  "INCOMPLETE: this has the items that were open at {time.format(listed_at)}, "
    + "and not all that has happened to them.{left_out}"
}
