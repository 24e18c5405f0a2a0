// The terms that claims about robots use, and the lemmas behind them.
part of roles

pub spec fn is_robot(account: Account, config: Config) -> Bool {
  login = account.login.lower_ascii()
  account.is_bot
    or login.ends_with("[bot]")
    or config.robots.any(name => name.lower_ascii() == login)
}

pub spec fn is_robot_talk(entry: Entry, config: Config) -> Bool {
  is_robot(entry.by, config) and entry.deed is :comment(_) | :review(_, _)
}

// Whether two items are the same, apart from robots' comments and reviews, and the versions that
// the tracker gave them on that account.
pub spec fn are_alike(a: Item, b: Item, config: Config) -> Bool {
  Summary { ..a.summary, version: b.summary.version } == b.summary
    and a.check_results() == b.check_results()
    and (a.current_timeline() is none) == (b.current_timeline() is none)
    and match (a.timeline, b.timeline) {
      (some(one), some(other)) => one.read_at == other.read_at
        and one.entries.filter(entry => not is_robot_talk(entry, config))
          == other.entries.filter(entry => not is_robot_talk(entry, config))
      (none, none) => true
      else => false
    }
}

pub spec fn differ_only_in_robot_talk(a: Project, b: Project, config: Config) -> Bool {
  (ones, others) = (a.items.entry_list(), b.items.entry_list())
  a.repository == b.repository
    and identical(a.other_blockers, b.other_blockers)
    and ones.size == others.size
    and every i in 0..ones.size {
      ones[i].key == others[i].key and are_alike(ones[i].value, others[i].value, config)
    }
}

spec fn has_named_robots(robots: Set<Text>, config: Config) -> Bool {
  every login: Text {
    robots.has(login) == config.robots.any(name => name.lower_ascii() == login)
  }
}

pub spec fn Roles.has_robots_of(self, config: Config) -> Bool { has_named_robots(@robots, config) }

proof fn drops_just_their_talk(robots: Set<Text>, entries: [Entry], config: Config) {
  require has_named_robots(robots, config)
  claim without_talk_of(robots, entries)
    == entries.filter(entry => not is_robot_talk(entry, config))
}

pub proof fn drops_just_robot_talk(roles: Roles, entries: [Entry], config: Config) {
  require roles.has_robots_of(config)
  claim roles.without_robot_talk(entries)
    == entries.filter(entry => not is_robot_talk(entry, config))

  drops_just_their_talk(roles.robots, entries, config)
}

pub proof fn alike_projects_have_same_roles(a: Project, b: Project, config: Config) {
  require differ_only_in_robot_talk(a, b, config)
  claim identical(Roles(a, config), Roles(b, config))

  robots = login_set(config.robots)
  (ones, others) = (a.items.entry_list(), b.items.entry_list())
  prove every i in 0..ones.size {
    members_in(ones[i].value, robots) == members_in(others[i].value, robots)
  } by {
    alike_items_have_same_members(ones[i].value, others[i].value, robots, config)
  }
}

proof fn alike_items_have_same_members(a: Item, b: Item, robots: Set<Text>, config: Config) {
  require are_alike(a, b, config), has_named_robots(robots, config)
  claim members_in(a, robots) == members_in(b, robots)

  if a.timeline is some(one) and b.timeline is some(other) {
    drops_just_their_talk(robots, one.entries, config)
  }
}
