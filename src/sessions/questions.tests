// Going from one question to the next, and the answer to a date that's typed.
import server/scenarios { becomes_true, start_command }
import ../main { county, pick_prompt, picking, search_prompt, session, with_file }

const two_bodies = """
  body City Council
  notice 3
  meeting 2027-03-16
  complete 2027
  body Water Board
  notice 2
  complete 2027
  """

test "each question is printed before its answer is read" with scenarios {
  with_file(county, () => {
    process = start_command("county")
    expect becomes_true(1s, () => process.stdout() == "{search_prompt}\n")
    process.type_text("city\n")
    expect becomes_true(1s, () => process.stdout().ends_with("{pick_prompt}\n"))
    process.close_input()
    expect process.wait_for_exit(1s) == 0
  })
}

test "an empty line goes back, and quit works at any question" with scenarios {
  start = each("city\n", "city\n1\n")
  with_file(county, () => {
    expect session("{start}\n") == "{session(start)}{search_prompt}\n"
    expect session("{start}Quit\nwater\n") == session(start)
  })
}

test "a bad date is asked for again" with scenarios {
  typed = each("2027-02-29", "1/19/2027", "2027-01", "2027-01-199", "soon")
  with_file(county, () => {
    output = session("ecole\n1\n{typed}\n 2027-01-06 \r\n")
    expect output.count("That isn't a real date") == 1
    expect output.contains("  Post by Tue 2027-01-05 (1 business day ahead)\n")
  })
}

test "a body skips its own holiday, and not the one that was just skipped for another"
    with scenarios {
  expected = """
    Water Board meets Tue 2027-01-19
      Post by Wed 2027-01-13 (3 business days ahead)
      Skipped Tue 2027-01-19  meeting day
      Skipped Sun 2027-01-17  weekend
      Skipped Sat 2027-01-16  weekend
      Skipped Fri 2027-01-15  holiday

    """
  with_file(county, () => {
    expect session("city\n1\n2027-01-19\nwater\n1\n2027-01-19\n").contains(expected)
  })
}

test "a count that runs off the calendar gives no deadline" with scenarios {
  with_file(county, () => {
    expect session("city\n1\n0000-01-04\n").contains(
      "0000-01-04\n  No deadline: the calendar begins less than 3 business days before it\n\n"
    )
  })
}

test "an empty line lists every body, or goes back from a list" with scenarios {
  expected = """
    {search_prompt}
    No body matches that.
    {search_prompt}
      1. City Council
      2. Water Board
    {pick_prompt}
    The list has no number 3.
    {pick_prompt}
      1. Water Board
    {pick_prompt}
    The list has no number 2.
    {pick_prompt}
    {search_prompt}
      1. City Council
      2. Water Board
    {pick_prompt}
    Meeting date for Water Board (YYYY-MM-DD):
    Water Board meets Tue 2027-03-16
      Post by Fri 2027-03-12 (2 business days ahead)
      Skipped Tue 2027-03-16  meeting day
      Skipped Sun 2027-03-14  weekend
      Skipped Sat 2027-03-13  weekend

    {search_prompt}

    """
  with_file(two_bodies, () => {
    expect session("zoo\n\n3\nwater\n2\n\n\n2\n2027-03-16\nQuit\ncity\n") == expected
  })
}

test "a month is checked from a list, but not where a date is asked for" with scenarios {
  expected = """
    {picking("City Council")}
    That isn't a real date like 2027-01-19. An empty line goes back.
    Meeting date for City Council (YYYY-MM-DD):
    That isn't a real date like 2027-01-19. An empty line goes back.
    Meeting date for City Council (YYYY-MM-DD):
    That isn't a real date like 2027-01-19. An empty line goes back.
    Meeting date for City Council (YYYY-MM-DD):
    That isn't a real date like 2027-01-19. An empty line goes back.
    Meeting date for City Council (YYYY-MM-DD):
    That isn't a real date like 2027-01-19. An empty line goes back.
    Meeting date for City Council (YYYY-MM-DD):
    {search_prompt}
      1. City Council
    {pick_prompt}
    March 2027 has 1 meeting.

    City Council meets Tue 2027-03-16
      Post by Thu 2027-03-11 (3 business days ahead)
      Skipped Tue 2027-03-16  meeting day
      Skipped Sun 2027-03-14  weekend
      Skipped Sat 2027-03-13  weekend

    {search_prompt}

    """
  with_file(two_bodies, () => {
    expect session(
      "city\n1\n2027-02-29\n3/16/2027\n2027-03\nholidays 27\nholidays +027\n\ncity\n2027-03\n"
    ) == expected
  })
}
