// A model of a whole session, which uses none of the program's logic but for looking up a dated
// holiday. It numbers the days from a Monday, as drawn_offices does.
import server/scenarios
import ../bodies { Body }
import ../drawn_offices { Day, DrawnOffice, day_date, file_lines, meant_bodies }
import ../helpers { NearbyYear, dated_meetings }
import ../main { pick_prompt, search_prompt, session, with_file }

const model_weekdays: [Str; 7] = ["Mon", "Tue", "Wed", "Thu", "Fri", "Sat", "Sun"]

fn model_day(day: Int) -> Text { "{model_weekdays[day.floor_mod(7)]} {day_date(day)}" }

// Returns a meeting's deadline, and the text that gives it.
fn model_answer(body: Body, meeting: Int, title: Str) -> (Int, Text) {
  var day = meeting, left = body.requirement, years: List<Int> = [day_date(meeting).year]
  var skipped = "  Skipped {model_day(meeting)}  meeting day\n"
  while left > 0 {
    day -= 1
    years.push_unique(day_date(day).year)
    match body.holidays.get(day_date(day)) {
      some(name) if name == "" => skipped += "  Skipped {model_day(day)}  holiday\n"
      some(name) => skipped += "  Skipped {model_day(day)}  holiday: {name}\n"
      none if day.floor_mod(7) >= 5 => skipped += "  Skipped {model_day(day)}  weekend\n"
      none => left -= 1
    }
  }

  var text = "{body.name} meets {model_day(meeting)}"
  if title != "" { text += ": {title}" }
  plural = if body.requirement == 1 { "" } else { "s" }
  text += "\n  Post by {model_day(day)} ({body.requirement} business day{plural} ahead)\n{skipped}"
  for year in years.sorted() {
    if not body.complete_years.any(marked => marked == year) {
      text += "  Warning: this body's holidays for {year} are not marked complete\n"
    }
  }

  (day, "{text}\n")
}

table ModelMonth | typed: Str | title: Str      | next: Str {
  november       | "2027-11"  | "November 2027" | "2027-12"
  december       | "2027-12"  | "December 2027" | "2028-01"
  january        | "2028-01"  | "January 2028"  | "2028-02"
  year_ago       | "2027-01"  | "January 2027"  | "2027-02"
}

// Returns the answers for a month's meetings, with the earliest deadline first.
fn model_answers(bodies: [Body], month: Str) -> List<(Int, Text)> {
  var answers = List<(Int, Text)>()
  for body in bodies {
    for meeting in dated_meetings(body).filter(each => "{each.date}".starts_with(month)) {
      day = meeting.date.day_number() - day_date(0).day_number()
      answers.push(model_answer(body, day, meeting.title))
    }
  }

  answers.sorted_by(answer => answer.0)
}

fn model_month(bodies: [Body], month: ModelMonth) -> Text {
  answers = model_answers(bodies, month.typed)
  plural = if answers.size == 1 { "" } else { "s" }
  var text = "{month.title} has {answers.size} meeting{plural}.\n\n"
  for (_, answer) in answers { text += answer }
  if model_answers(bodies, month.next).first() is some((due, _))
      and not "{day_date(due)}".starts_with(month.next) {
    text += "Warning: check {month.next} too, as its first notice is due by {model_day(due)}\n\n"
  }

  text
}

fn model_year(body: Body, year: Int) -> Text {
  var lines = List<Text>()
  for day in 0..=20 {  // No drawn office has a holiday on any other day.
    name = body.holidays.get(day_date(day)) else continue
    if day_date(day).year == year { lines.push("{"  {model_day(day)}  {name}".trim_end()}\n") }
  }

  plural = if lines.size == 1 { "" } else { "s" }
  var text = "{body.name} has {lines.size} holiday{plural} in {year}.\n{lines.join("")}"
  if not body.complete_years.any(marked => marked == year) {
    text += "  Warning: this body's holidays for {year} are not marked complete\n"
  }

  "{text}\n"
}

// Each query has the positions of the drawn names that it matches, best first.
table Query | typed: Str    | matches: Str {
  board     | "BOARD"       | "20"
  works     | "works water" | "0"
  co        | "co"          | "13"
  ecoles    | "ecoles"      | "3"
  nothing   | "zoo"         | ""
}

type ListNumber = Int where 0 <= it <= 2

// An errand may leave a list waiting for a pick, and the next one then starts from there.
type Errand =
  | look_up(Query, ListNumber, Day)
  | browse(Query)
  | check(ModelMonth)
  | mistype_date(Query, Day)
  | list_year(Query, NearbyYear)

type Errands = List<Errand> where it.size <= 6

type ModelQuestion = search | pick(List<Int>) | meeting_date(Int)

type ModelClerk {
  bodies: List<Body>,
  question: ModelQuestion = :search,
  typed: Text = "",
  seen: Text,
}

fn ModelClerk.enter(edit self, line: Str, reply: Str, next: ModelQuestion) {
  prompt = match next {
    :search => copy search_prompt
    :pick(_) => copy pick_prompt
    :meeting_date(body) => "Meeting date for {@bodies[body].name} (YYYY-MM-DD):"
  }

  @typed += "{line}\n"
  @seen += "{reply}{prompt}\n"
  @question = next
}

fn ModelClerk.search(edit self, query: Query) {
  matches = query.matches.bytes.map(digit => Int(digit) - 48).filter(body => body < @bodies.size)
  if matches.is_empty() {
    return @enter(query.typed, "No body matches that.\n", :search)
  }

  var list = ""
  for at, body in matches { list += "  {at + 1}. {@bodies[body].name}\n" }
  @enter(query.typed, list, :pick(matches))
}

fn ModelClerk.pick(edit self, number: Int) {
  :pick(matches) = @question else return
  match matches.get(number - 1) {
    some(body) => @enter("{number}", "", :meeting_date(body))
    none => @enter("{number}", "The list has no number {number}.\n", @question)
  }
}

fn ModelClerk.give_date(edit self, day: Int) {
  :meeting_date(body) = @question else return
  @enter("{day_date(day)}", model_answer(@bodies[body], day, "").1, :search)
}

fn ModelClerk.give_year(edit self, year: Int) {
  :meeting_date(body) = @question else return
  @enter("holidays {year}", model_year(@bodies[body], year), :search)
}

fn ModelClerk.mistype_date(edit self) {
  if @question is not :meeting_date(_) { return }
  @enter("2027-12", "That isn't a real date like 2027-01-19. An empty line goes back.\n", @question)
}

test "a whole session matches the model, from the file to the last line printed" (
  office: DrawnOffice,
  errands: Errands,
) with scenarios {
  var clerk = ModelClerk { bodies: meant_bodies(office), seen: "{search_prompt}\n" }
  for errand in errands {
    match errand {
      :look_up(query, number, day) => {
        clerk.search(query)
        clerk.pick(number)
        clerk.give_date(day)
      }
      :browse(query) => clerk.search(query)
      :check(month) => clerk.enter(month.typed, model_month(clerk.bodies, month), :search)
      :mistype_date(query, day) => {
        clerk.search(query)
        clerk.pick(1)
        clerk.mistype_date()
        clerk.give_date(day)
      }
      :list_year(query, year) => {
        clerk.search(query)
        clerk.pick(1)
        clerk.give_year(year)
      }
    }
  }

  with_file(file_lines(office).join("\n"), () => { expect session(clerk.typed) == clerk.seen })
}
