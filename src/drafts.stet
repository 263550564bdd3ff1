// A body whose lines are still being read.
import time { Date, Year }
import ./bodies { Body, MeetingLine, Requirement }
import ./entries { Detail, says_detail }
import ./file_meaning as meaning
import ./holidays { Holidays }
import ./problems { Mistake, Problem }

pub type Draft {
  line_number: Int,
  pub readonly name: Text,
  requirement: Requirement? = none,
  holidays: Holidays = Holidays(),
  meetings: List<MeetingLine> = [],
  cancels: Map<Date, Int> = Map(),  // The number of the first line that cancels each day.
  complete_years: Set<Year> = Set(),
}

// True if the draft holds all that the section's lines say, and nothing else.
pub spec fn Draft.is_read_from(self, section: [[u8]]) -> Bool {
  meaning.notices_in(section) == (if @requirement is some(days) { [Int(days)] } else { [] })
    and (every date: Date { @holidays.has(date) == meaning.is_holiday_in(section, date) })
    and @meetings.map(line => line.days) == meaning.days_in(section, "meeting")
    and (every date: Date { @cancels.has(date) == meaning.cancels_in(section).has(date) })
    and (every year: Year {
      @complete_years.has(year) == meaning.complete_years_in(section).has(year)
    })
}

pub fn Draft.new(take name: Text, line_number: Int) -> Draft { Draft { line_number, name } }

// One more line adds its own detail to what a section says, and nothing else.
proof fn section_gains(section: [[u8]], line: [u8], detail: Detail) {
  require says_detail(line, detail)
  claim meaning.notices_in(section + [line])
    == meaning.notices_in(section) + if detail is :notice(days) { [Int(days)] } else { [] }
  claim meaning.days_in(section + [line], "holiday")
    == meaning.days_in(section, "holiday") + if detail is :holiday(days, _) { [days] } else { [] }
  claim meaning.days_in(section + [line], "meeting")
    == meaning.days_in(section, "meeting") + if detail is :meeting(held) { [held.days] } else { [] }
  claim meaning.cancels_in(section + [line])
    == meaning.cancels_in(section) + if detail is :cancel(date) { [date] } else { [] }
  claim meaning.complete_years_in(section + [line])
    == meaning.complete_years_in(section) + if detail is :complete(year) { [Int(year)] } else { [] }
}

// `section` has the body's lines so far, and `line` is the one that says the detail.
pub fn Draft.add(
  edit self,
  detail: Detail,
  line_number: Int,
  section: ProofOnly<[[u8]]>,
  line: ProofOnly<[u8]>,
) {
  proved require @is_read_from(section) and says_detail(line, detail)
  claim @name == old @name
  claim if succeeds { @is_read_from(section + [line]) }

  proof section_gains(section, line, detail)
  match detail {
    :notice(days) => {
      if @requirement is not none { fail Problem.repeated_notice }
      @requirement = days
    }
    :holiday(days, name) => @holidays.add(days, name)
    :meeting(meeting) => @meetings.push(meeting)
    :cancel(date) => if not @cancels.has(date) { @cancels[date] = line_number }
    :complete(year) => _ = @complete_years.add(year)
  }
}

pub fn Draft.finish(take self) -> Body {
  claim if succeeds {
    result.name == @name
      and @requirement == result.requirement
      and identical(result.holidays, @holidays)
      and identical(result.meetings, @meetings)
      and identical(result.complete_years, @complete_years)
      and every date: Date { result.cancelled.has(date) == @cancels.has(date) }
  }

  claim if succeeds { meaning.has_no_idle_cancel(result) }

  requirement = @requirement else fail Mistake { line_number: @line_number, problem: :no_notice }

  // A cancel with the wrong date would leave the meeting that it was meant for in the list.
  var cancelled = Set<Date>()
  for date, line_number in @cancels {
    if not @meetings.any(line => line.days is :recurring(days) and days.falls_on(date)) {
      fail Mistake { line_number, problem: :idle_cancel }
    }

    _ = cancelled.add(date)
  }

  Body {
    name: @name,
    requirement,
    holidays: @holidays,
    meetings: @meetings,
    cancelled,
    complete_years: @complete_years,
  }
}
