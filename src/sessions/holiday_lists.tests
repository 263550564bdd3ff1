// A body's holidays for a year, which `holidays YYYY` lists.
import server/scenarios
import ../main { county, picking, search_prompt, session, with_file }

test "a year's list has the holidays that a count skips, dated or recurring" with scenarios {
  office = """
    body Water Board
    notice 2
    holiday every January 1 observed from 2028-01-01: New Year's Day
    holiday every December 24: Christmas Eve
    holiday every December 25 observed: Christmas Day
    holiday every July 4 observed: "4th of July"
    holiday every last Monday of May
    holiday every February 29: Leap Day
    holiday 2027-03-12 Fair Day
    complete 2028
    """
  expected = """
    {picking("Water Board")}
    Water Board has 7 holidays in 2027.
      Fri 2027-03-12  Fair Day
      Mon 2027-05-31
      Sun 2027-07-04  4th of July
      Mon 2027-07-05  4th of July (observed)
      Fri 2027-12-24  Christmas Eve; Christmas Day (observed)
      Sat 2027-12-25  Christmas Day
      Fri 2027-12-31  New Year's Day (observed)
      Warning: this body's holidays for 2027 are not marked complete

    {picking("Water Board")}
    Water Board meets Tue 2028-01-04
      Post by Thu 2027-12-30 (2 business days ahead)
      Skipped Tue 2028-01-04  meeting day
      Skipped Sun 2028-01-02  weekend
      Skipped Sat 2028-01-01  holiday: New Year's Day
      Skipped Fri 2027-12-31  holiday: New Year's Day (observed)
      Warning: this body's holidays for 2027 are not marked complete

    {search_prompt}

    """
  with_file(office, () => {
    expect session("water\n1\nholidays 2027\nwater\n1\n2028-01-04\n") == expected
  })
}

test "a year's list needs exactly four digits, or it gets the complaint about a date"
    with scenarios {
  year = each("", " 27", " 02027", " +027", " 20x7", " 2027 2028", " 2027-01", "2027")
  with_file(county, () => {
    expect session("city\n1\nholidays{year}\n holidays  2027\r\n")
      == session("city\n1\nsoon\nholidays 2027\n")
  })
}

test "a year's list is only given where a date is asked for" with scenarios {
  with_file(county, () => {
    expect session("holidays 2027\n") == session("zoo\n")
    expect session("city\nholidays 2027\n") == session("city\nzoo\n")
  })
}
