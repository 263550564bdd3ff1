// Going from one question to the next, and the answer to a date that's typed.
import server/scenarios { becomes_true, start_command }
import ../main { county, pick_prompt, search_prompt, session, with_file }

test "each question is printed before its answer is read" with scenarios {
  with_file(county, () => {
    process = start_command("county")
    expect becomes_true(1s, () => process.stdout() == "{search_prompt}\n")
    process.type_text("city\n")
    expect becomes_true(1s, () => process.stdout().ends_with("{pick_prompt}\n"))
    process.close_input()
    expect process.wait_for_exit(1s) == 0
  })
}

test "an empty line goes back, and quit works at any question" with scenarios {
  start = each("city\n", "city\n1\n")
  with_file(county, () => {
    expect session("{start}\n") == "{session(start)}{search_prompt}\n"
    expect session("{start}Quit\nwater\n") == session(start)
  })
}

test "a bad date is asked for again" with scenarios {
  typed = each("2027-02-29", "1/19/2027", "2027-01", "2027-01-199", "soon")
  with_file(county, () => {
    output = session("ecole\n1\n{typed}\n 2027-01-06 \r\n")
    expect output.count("That isn't a real date") == 1
    expect output.contains("  Post by Tue 2027-01-05 (1 business day ahead)\n")
  })
}

test "a body skips its own holiday, and not the one that was just skipped for another"
    with scenarios {
  expected = """
    Water Board meets Tue 2027-01-19
      Post by Wed 2027-01-13 (3 business days ahead)
      Skipped Tue 2027-01-19  meeting day
      Skipped Sun 2027-01-17  weekend
      Skipped Sat 2027-01-16  weekend
      Skipped Fri 2027-01-15  holiday

    """
  with_file(county, () => {
    expect session("city\n1\n2027-01-19\nwater\n1\n2027-01-19\n").contains(expected)
  })
}

test "a count that runs off the calendar gives no deadline" with scenarios {
  with_file(county, () => {
    expect session("city\n1\n0000-01-04\n").contains(
      "0000-01-04\n  No deadline: the calendar begins less than 3 business days before it\n\n"
    )
  })
}
