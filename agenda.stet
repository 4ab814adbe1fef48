// A month's changes, arranged so that each day can quickly find its own, and look ahead to its end.

import ./calendar { Day, Period }
import ./money { Quantity }
import ./problem { Problem }
import ./spec/timing { History }
import ./subscription { Change }

pub type Agenda {
  pub readonly month: Period,
  pub readonly changes: [Change],

  // Each change's day. Every day searches these, which is quicker than searching the much larger
  // changes.
  pub readonly dates: List<Day>,

  last_users: List<Quantity?>,
}
  claim @dates.size == @changes.size and every at, date in @dates { date == @changes[at].day }
  claim @last_users.size == @month.days() and every at, users in @last_users {
    users == timing.last_users_on(@changes, @month.first + at)
  }

pub fn Agenda.new(changes: [Change], month: Period) -> Agenda fails Problem {
  claim succeeds == every change in changes { month.has(change.day) }
  claim if succeeds { result.changes == changes and result.month == month }

  if changes.find_where(change => not month.has(change.day)) is some(at) {
    fail :change_outside_month(at)
  }

  dates = changes.map(change => change.day)
  Agenda { month, changes, dates, last_users: last_users_by_day(changes, month) }
}

pub spec fn Agenda.is_for(self, history: History) -> Bool {
  @changes == history.changes and @month == history.month
}

// The last number of users that's asked for on this day, if any is.
pub fn Agenda.last_users_on(self, day: Day) -> Quantity? {
  proved require @month.has(day)

  claim result == timing.last_users_on(@changes, day)

  @last_users[day - @month.first]
}

pub fn Agenda.has_resumption_on(self, day: Day) -> Bool {
  @changes.has(Change { day, action: :resume })
}

fn last_users_by_day(changes: [Change], month: Period) -> List<Quantity?> {
  proved require every change in changes { month.has(change.day) }

  claim result.size == month.days()
  claim every at, users in result { users == timing.last_users_on(changes, month.first + at) }

  var latest = List<Quantity?>.filled(month.days(), none)
  for change in changes {
    if change.action is :set_users(users) { latest[change.day - month.first] = users }
  }

  latest
}
