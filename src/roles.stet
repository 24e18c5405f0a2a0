// Finds who is a maintainer, a contributor or a robot.
part proofs/roles

import ./config { Config }
import ./project { Account, Entry, Item, Project, Summary }
import ./turns { Role }

pub type Roles { maintainers: Set<Text>, robots: Set<Text> }

fn login_set(logins: [Text]) -> Set<Text> { Set.of(logins.map(login => login.lower_ascii())) }

fn is_among_robots(account: Account, robots: Set<Text>) -> Bool {
  login = account.login.lower_ascii()
  account.is_bot or login.ends_with("[bot]") or robots.has(login)
}

fn without_talk_of(robots: Set<Text>, entries: [Entry]) -> List<Entry> {
  entries.filter(entry => {
    not (entry.deed is :comment(_) | :review(_, _) and is_among_robots(entry.by, robots))
  })
}

fn members_in(item: Item, robots: Set<Text>) -> List<Text> {
  var accounts: List<Account> = [item.summary.author]
  if item.timeline is some(timeline) {
    accounts += without_talk_of(robots, timeline.entries).map(entry => entry.by)
  }

  accounts.filter(account => account.is_member).map(account => account.login)
}

// The tracker only says who is a member beside what they write, so this looks at every item.
fn members(project: Project, robots: Set<Text>) -> List<Text> {
  by_item = project.items.map((_, item) => members_in(item, robots))
  by_item.flat_map(logins => logins) + [project.repository.owner]
}

pub fn Roles.new(project: Project, config: Config) -> Roles {
  claim result.has_robots_of(config)

  robots = login_set(config.robots)
  maintainers = if config.maintainers.is_empty() {
    members(project, robots)
  } else {
    config.maintainers
  }

  Roles { maintainers: login_set(maintainers), robots }
}

pub fn Roles.role_of(self, account: Account) -> Role {
  if is_among_robots(account, @robots) { return :robot }
  if @maintainers.has(account.login.lower_ascii()) { :maintainer } else { :contributor }
}

// Events and steps are made from what this leaves, so a robot's words can't sway them.
pub fn Roles.without_robot_talk(self, entries: [Entry]) -> List<Entry> {
  without_talk_of(@robots, entries)
}
