// A public body, and the days on which it does business.
import time { Date }

// A deadline is itself counted, so no deadline could give 0 business days of notice.
pub type Requirement = Int where it >= 1

pub data Meeting { date: Date, title: Text = "" }

pub data Body {
  name: Text,
  requirement: Requirement,
  holidays: Map<Date, Text> = Map(),  // Each holiday's name, which may be empty.
  meetings: List<Meeting> = [],
}

// The spec's meaning of a business day. Only claims use this. Monday is 1 and Friday is 5.
pub spec fn Body.is_business_day(self, date: Date) -> Bool {
  1 <= date.weekday() <= 5 and not @holidays.has(date)
}
