// A file with a mistake gives no deadlines at all, only a message and the exit code 2.
import server/scenarios { CommandResult, run_command }
import ../main { county, with_file }

const council = "body City Council\nnotice 3\n"

const unquoted_digit = "the name has a digit and isn't in double quotes: "
  + "give each day its own line, or put the name in quotes"

const bad_recurrence = "expected days like every July 4, every Monday or every last Monday of May, "
  + "and a colon before any name"

const idle_cancel = "the body has no recurring meeting on that day"

fn refusal(message: Str) -> CommandResult {
  CommandResult { exit_code: 2, stderr: "notices: {message}\n" }
}

fn expect_refused(contents: Str, line_number: Int, message: Str) {
  with_file(contents, () => {
    expect run_command("county", input: "city\n1\n2027-01-19\n2027-08\n2027-12\n")
      == refusal("line {line_number}: {message}")
  })
}

test "an empty or missing file is refused" with scenarios {
  with_file("# To do\n", () => {
    expect run_command("county") == refusal("the file has no bodies")
    expect run_command("other") == refusal("\"other\": no such file or folder")
    expect run_command("").exit_code == 2
  })
}

test "a date that isn't real is refused, though all the lines above it are good" with scenarios {
  expect_refused(
    "{county}\nholiday 2027-13-01",
    18,
    "expected a real date, written like 2027-01-18",
  )
}

test "a complete line with two years is refused" with scenarios {
  message = "expected one year of four digits, and nothing after it"
  expect_refused("{council}complete 2027 2028\n", 3, message)
}

test "a body whose name would be typed like another's is refused" with scenarios {
  office = "body Mayor's Board\nnotice 1\nbody MAYOR’S  board\nnotice 2\n"
  expect_refused(office, 3, "another body has this name")
}

test "a body's name may have a digit, but is refused if it has a date" with scenarios {
  office =
    "body Fire District 3\nnotice 1\nbody Water Board holiday 2027-01-18 King Day\nnotice 2\n"
  expect_refused(office, 3, "each date needs a line of its own")
}

test "a name with a digit and no quotes is refused" with scenarios {
  (details, line_number) = each(
    ("holiday 2027-12-24 Winter closure through Dec 28\nmeeting 2027-12-29", 3),
    ("complete 2028\nmeeting 2028-03-07 14, 21, 28", 4),
    ("holiday 2027-07-05 \"4th of July\" holiday 2027-09-06 \"Labor Day\"", 3),
    (
      "holiday every July 4 observed: Independence Day\n"
        + "holiday every December 24: Closed through Dec 28",
      4,
    ),
  )
  expect_refused("{council}{details}\n", line_number, unquoted_digit)
}

test "observed after a colon, where it adds no day, is refused" with scenarios {
  (details, line_number) = each(
    ("holiday every December 25: Christmas Day observed\ncomplete 2027\nmeeting 2027-12-28", 3),
    (
      "holiday every July 4 observed: Independence Day\n"
        + "holiday every November 11 from 2020-01-01: Veterans Day (Observed)",
      4,
    ),
  )
  message = "a name never adds an observed day: "
    + "put the word observed before the colon, right after the day, or put the name in quotes"
  expect_refused("{council}{details}\n", line_number, message)
}

test "a recurring line with any other wording is refused" with scenarios {
  line = each(
    "meeting every second Tuesday of the month and fourth Tuesday of the month",
    "meeting every Monday until 2027-06-28 or next business day",
  )
  expect_refused("{council}{line}\n", 3, bad_recurrence)
}

test "a day that no year has is refused" with scenarios {
  details = "holiday every February 29\nholiday every April 31\n"
  expect_refused("{council}{details}", 4, "no year has that day")
}

test "a holiday that asks to be moved is refused" with scenarios {
  details = "meeting every July 4 or next business day\nholiday every July 4 or next business day\n"
  expect_refused("{council}{details}", 4, "only a meeting can be moved to the next business day")
}

test "a cancel that removes no recurring meeting is refused" with scenarios {
  office = """
    body City Council
    notice 3
    cancel 2027-08-17
    meeting every second Tuesday of the month
    meeting 2027-08-17 Special session
    body Water Board
    notice 2
    meeting every Tuesday
    """
  expect_refused(office, 3, idle_cancel)
}

test "a cancel of a moved meeting's new day is refused" with scenarios {
  details = """
    holiday every first Monday of September: Labor Day
    meeting every first Monday of the month or next business day
    cancel 2027-09-07
    """
  expect_refused("{council}{details}\n", 5, idle_cancel)
}
