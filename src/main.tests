// These tests run the real main on a simulated machine. So do those in sessions/, which has a file
// for each topic, and shares the helpers here.
import time
import server/scenarios { run_command }
import ./drawn_offices { Day, day_date }
import ./drawn_recurrences { RecurringBody }

pub const county = """
  body City Council
  notice 3
  holiday 2027-01-18 King Day
  meeting 2027-01-19 Budget hearing
  meeting 2027-02-01
  complete 2027

  body Water Board
  notice 3
  holiday 2027-01-15
  complete 2027

  body École Board of Trustees
  notice 1
  holiday 2027-01-01 New Year's Day
  meeting 2027-01-04
  complete 2027
  """

const example_county: [u8] = embed "../examples/county.txt"

pub const search_prompt = "Type part of a body's name, a month (YYYY-MM) to check, or quit:"
pub const pick_prompt = "Pick a number, or search again:"

pub fn with_file(contents: Str, scene: fn()) {
  scenarios.run(main, autostart: false, files: [("county", contents)], scene)
}

// Types the lines, and returns all that's printed.
pub fn session(input: [u8]) -> Text {
  result = run_command("county", input: input)
  expect result.exit_code == 0 and result.stderr == ""
  result.stdout
}

// What's printed from a search that finds one body, up to the question about its date.
pub fn picking(name: Str) -> Text {
  "{search_prompt}\n  1. {name}\n{pick_prompt}\nMeeting date for {name} (YYYY-MM-DD):"
}

test "the clerk finds a body, picks it and gets its deadline" with scenarios {
  expected = """
    {picking("City Council")}
    City Council meets Tue 2027-01-19
      Post by Wed 2027-01-13 (3 business days ahead)
      Skipped Tue 2027-01-19  meeting day
      Skipped Mon 2027-01-18  holiday: King Day
      Skipped Sun 2027-01-17  weekend
      Skipped Sat 2027-01-16  weekend

    {search_prompt}

    """
  with_file(county, () => {
    expect session("cncl\n1\n2027-01-19\nquit\nwater\n") == expected
  })
}

test "the example county gives the deadlines that README.md leads a newcomer to" with scenarios {
  with_file(example_county.utf8() else panic("the example is text"), () => {
    expect session("cncl\n1\n2027-01-19\n").contains("Post by Wed 2027-01-13 (3 business days")
    expect session("2027-02\n").lines().filter(line => line.contains("Post by")) == [
      "  Post by Mon 2027-02-08 (5 business days ahead)",
      "  Post by Wed 2027-02-10 (3 business days ahead)",
    ]
    expect not session("city\n1\n2027-01-19\n").contains("Warning")
    expect session("2027-01\n").contains("January 2027 has 4 meetings.")
    expect session("cncl\n1\nholidays 2027\n").contains("City Council has 16 holidays in 2027.")
    expect session("water\n1\n2027-11-29\n").contains("for 2027 are not marked complete")
  })
}

test "every answer is what it would be if the recurring days were typed as dated lines" (
  council: RecurringBody,
  board: RecurringBody,
  month: time.Month,
  day: Day,
) with scenarios {
  (written, typed) = council.both_ways("Council")
  (written_below, typed_below) = board.both_ways("Board")
  var input = "2027-12\n2028-01\n2027-{month.zero_pad(2)}\n2028-{month.zero_pad(2)}\n"
  for name in ["council", "board"] {
    for asked in ["holidays 2027", "holidays 2028", "{day_date(day)}"] {
      input += "{name}\n1\n{asked}\n"
    }
  }

  (recurring, dated) = (written + written_below, typed + typed_below)
  files: [(Str, [u8]); 2] = [("county", recurring), ("typed", dated)]
  scenarios.run(main, autostart: false, files: files, () => {
    expect session(input) == run_command("typed", input: input).stdout
  })
}
