// Offices for tests to draw. Each can be written as a file, and says which bodies that file means.
import time { Date, Year }
import ./bodies { Body, MeetingLine }
import ./helpers { FewDays, NearbyYear, date, dated_holidays, days_after }

// Days are numbered from Monday 2027-12-20. They're few, so that they often clash, and they cross
// into a new month and year.
pub type Day = Int where 0 <= it <= 20

pub fn day_date(day: Int) -> Date { days_after(date("2027-12-20"), day) }

// Some of these look like other parts of the file.
pub table Name | written: Str              | text: Str {
  unnamed      | ""                        | ""
  empty_quotes | `""`                      | ""
  plain        | "Winter closure"          | "Winter closure"
  accented     | "Día de Reyes"            | "Día de Reyes"
  numbered     | `"4th Street Fair"`       | "4th Street Fair"
  dated        | "“Minutes of 2027-12-21”" | "Minutes of 2027-12-21"
  two_quotes   | `"Oak" and "Elm"`         | `"Oak" and "Elm"`
  keywords     | `"body notice 9"`         | "body notice 9"
  hash         | "# not a comment"         | "# not a comment"
}

pub type Detail =
  | holiday(Day, Name)
  | meeting(Day, Name)
  | complete(NearbyYear)
  | commented_holiday(Day)
  | commented_complete(NearbyYear)
  | commented_body
  | blank

pub table Layout | indent: Str | gap: Str | end: Str {
  tidy           | ""          | " "      | ""
  loose          | "  "        | "   "    | " "
  tabs           | "\t"        | "\t"     | "\t"
  windows        | ""          | " "      | "\r"
  pasted         | "\u{a0}"    | " "      | "\u{a0}"
}

type Details = List<(Detail, Layout)> where it.size <= 10

// The notice line goes above the detail at `notice_at`, or last if there's no such detail.
pub data DrawnBody { requirement: FewDays, notice_at: FewDays, details: Details, layout: Layout }
pub type DrawnOffice = List<DrawnBody> where 1 <= it.size <= 4

// A search can match several of these, in another order than the file's.
const body_names: [Str; 4] = ["Board of Water Works", "Council", "Board", "Comité des Écoles"]

fn Layout.write(self, line: Str) -> Text { "{@indent}{line.replace(" ", @gap)}{@end}" }

fn Detail.line(self) -> Text {
  match self {
    :holiday(day, name) => "holiday {day_date(day)} {name.written}"
    :meeting(day, name) => "meeting {day_date(day)} {name.written}"
    :complete(year) => "complete {year}"
    :commented_holiday(day) => "# holiday {day_date(day)}"
    :commented_complete(year) => "# complete {year}"
    :commented_body => "#body Old Board"
    :blank => ""
  }
}

pub fn file_lines(office: [DrawnBody]) -> List<Text> {
  var lines = List<Text>()
  for index, body in office {
    var below = body.details.map(((detail, layout)) => layout.write(detail.line()))
    below.insert(
      min(body.notice_at - 1, below.size),
      body.layout.write("notice {body.requirement}"),
    )
    lines.push(body.layout.write("body {body_names[index]}"))
    lines.append(below)
  }

  lines
}

pub fn meant_bodies(office: [DrawnBody]) -> List<Body> {
  List.filled_by(office.size, index => {
    var names = Map<Date, List<Str>>(), meetings = List<MeetingLine>()
    var complete_years = Set<Year>()
    for (detail, _) in office[index].details {
      if detail is :holiday(day, name) { names.get_or_insert(day_date(day), []).push(name.text) }
      if detail is :complete(year) { _ = complete_years.add(year) }
      if detail is :meeting(day, name) {
        meetings.push(MeetingLine { days: :dated(day_date(day)), title: name.text })
      }
    }

    holidays = names.map((day, all) => (day, all.filter(name => name != "").join("; ")))
    Body {
      name: body_names[index],
      requirement: office[index].requirement,
      holidays: dated_holidays(holidays),
      meetings,
      complete_years,
    }
  })
}
