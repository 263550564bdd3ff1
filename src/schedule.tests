import ./bodies { MeetingLine }
import ./helpers { FewDays, board, date, dated_meetings, days_after }
import ./recurrence { Placed, Recurrence }

const march = YearMonth { year: 2027, month: 3 }

fn weekly(weekday: Int, title: Str, is_movable: Bool = false) -> MeetingLine {
  MeetingLine { days: :recurring(Recurrence { pattern: :weekly(weekday), is_movable }), title }
}

fn summary(bodies: [Body], month: YearMonth = march) -> List<Text> {
  check(bodies, month).map(notice => {
    due = if notice.deadline is some(found) { "{found.date}" } else { "none" }
    "{notice.body} {notice.meeting.date} {due}"
  })
}

fn days_and_titles(body: Body) -> List<Text> {
  check([body], march).map(notice => "{notice.meeting.date.day}{notice.meeting.title}")
}

test "a month has its first and last days, and none from another month or year" {
  meetings: List<Text> = ["2027-04-01", "2027-03-31", "2028-03-15", "2027-03-01", "2027-02-28"]
  expect summary([board(1, meetings)]) == ["0 2027-03-01 2027-02-26", "0 2027-03-31 2027-03-30"]
}

test "bodies that meet on one day each count with their own holidays" {
  expect summary([board(2, ["2027-03-10"]), board(2, ["2027-03-10"], holidays: ["2027-03-09"])])
    == ["1 2027-03-10 2027-03-05", "0 2027-03-10 2027-03-08"]
}

test "the order is by deadline, and ties keep the file's order" {
  expect summary([
    board(1, ["2027-03-10"]),
    board(3, ["2027-03-12"]),
    board(10, ["2027-03-15"]),
    board(1, ["2027-03-10"]),
  ])
    == [
      "2 2027-03-15 2027-03-01",
      "0 2027-03-10 2027-03-09",
      "1 2027-03-12 2027-03-09",
      "3 2027-03-10 2027-03-09",
    ]
}

test "two meetings of one body on one day are both listed" {
  expect check([board(1, ["2027-03-10", "2027-03-10"])], march).size == 2
}

test "a meeting with no deadline is listed first" {
  expect summary([board(1, ["0000-01-05", "0000-01-02"])], YearMonth { year: 0, month: 1 })
    == ["0 0000-01-02 none", "0 0000-01-05 0000-01-04"]
}

test "a recurring meeting's ties are settled by its line's place, and then by its day" {
  meetings: List<MeetingLine> = [
    weekly(1, "Monday"),
    MeetingLine { days: :dated(date("2027-03-07")), title: "Dated" },
    weekly(6, "Saturday"),
    weekly(1, "Monday"),
  ]
  notices = check([Body { ..board(1), meetings }], march)
  expect notices.size == 15
  expect notices[2..6].map(notice => "{notice.meeting.date} {notice.meeting.title}")
    == ["2027-03-08 Monday", "2027-03-07 Dated", "2027-03-06 Saturday", "2027-03-08 Monday"]
}

test "a cancel removes every recurring meeting of its day, and no dated one" {
  day = date("2027-03-08")
  meetings: List<MeetingLine> = [weekly(1, "A"), MeetingLine { days: :dated(day) }, weekly(1, "B")]
  notices = check([Body { ..board(1), meetings, cancelled: Set.of([day]) }], march)
  expect notices.map(notice => "{notice.meeting.date.day}{notice.meeting.title}")
    == ["1A", "1B", "8", "15A", "15B", "22A", "22B", "29A", "29B"]
}

test "a meeting that recurs on the day after belongs to the month in which it's held" {
  last_sunday = Placed { place: :last, weekday: 7, month: none }
  line = MeetingLine { days: :recurring(Recurrence { pattern: :day_after(last_sunday) }) }
  body = Body { ..board(1), meetings: [line] }
  expect summary([body], YearMonth { year: 2027, month: 2 }) == ["0 2027-02-01 2027-01-29"]
  expect summary([body]) == ["0 2027-03-01 2027-02-26", "0 2027-03-29 2027-03-26"]
}

test "only a movable line's meeting is moved, and in a tie it keeps its line's place" {
  dated = MeetingLine { days: :dated(date("2027-03-01")), title: "C" }
  meetings: List<MeetingLine> = [
    weekly(1, "A"),
    weekly(1, "B", is_movable: true),
    dated,
    weekly(7, "D", is_movable: true),
  ]
  expect days_and_titles(Body { ..board(1, holidays: ["2027-03-01"]), meetings })[..7]
    == ["1A", "2B", "1C", "2D", "8A", "8B", "8D"]
}

test "a moved meeting is listed only in the month in which it's held" {
  body = Body { ..board(1, holidays: ["2027-03-31"]), meetings: [weekly(3, "", is_movable: true)] }
  expect days_and_titles(body) == ["3", "10", "17", "24"]
  expect summary([body], YearMonth { year: 2027, month: 4 })[0] == "0 2027-04-01 2027-03-30"
}

test "a cancel goes by the day that the line gives, even in the month before" {
  body = Body { ..board(1), meetings: [weekly(7, "", is_movable: true)] }
  expect days_and_titles(Body { ..body, cancelled: Set.of([date("2027-02-28")]) })
    == ["8", "15", "22", "29"]
  expect days_and_titles(Body { ..body, cancelled: Set.of([date("2027-03-01")]) })
    == ["1", "8", "15", "22", "29"]
}

// These days run from the end of February into March, and are few enough that deadlines often tie.
type NearbyDay = Int where -3 <= it <= 9
data DrawnBody { requirement: FewDays, holidays: List<NearbyDay>, meetings: List<NearbyDay> }

test "the order is that of going through the file once for each day" (drawn: List<DrawnBody>) {
  first = march.first_day()
  bodies = drawn.map(body => Body {
    ..board(body.requirement, holidays: body.holidays.map(day => "{days_after(first, day)}")),
    meetings: List.filled_by(body.meetings.size, at => MeetingLine {
      days: :dated(days_after(first, body.meetings[at])),
      title: "Session {at}",
    }),
  })

  var expected = List<Notice>()
  for day in -20..10 {
    for index, body in bodies {
      for meeting in dated_meetings(body).filter(meeting => meeting.date.month == 3) {
        due = deadline(body, meeting.date) else panic("there's a deadline")
        if due.date == days_after(first, day) {
          expected.push(Notice { body: index, meeting, deadline: due })
        }
      }
    }
  }

  expect check(bodies, march) == expected
}
