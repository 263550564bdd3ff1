// Finding a body by its name, and picking it from the list.
import server/scenarios
import ../main { county, pick_prompt, search_prompt, session, with_file }

fn menu(typed: Str) -> List<Text> {
  session("{typed}\n").lines().filter(line => line.starts_with("  ")).map(line => copy line.trim())
}

test "a search ignores case, accents and the order of words" with scenarios {
  with_file(county, () => {
    expect menu("board") == ["1. Water Board", "2. École Board of Trustees"]
    expect menu("COUNCIL city") == ["1. City Council"]
    expect menu("ecole") == ["1. École Board of Trustees"]
    expect menu("ÉCOLE") == ["1. École Board of Trustees"]
    expect menu("") == ["1. City Council", "2. Water Board", "3. École Board of Trustees"]
    expect session("zoo\n") == "{search_prompt}\nNo body matches that.\n{search_prompt}\n"
    expect session([0xff, '\n']) == session("zoo\n")
  })
}

test "a body is found though its name, or the search, was pasted" with scenarios {
  names = ["Mayor’s Council", "Mayor's Youth Council", "Planning–Zoning Board", "Straße Board"]
  with_file(names.map(name => "body {name}\nnotice 1\n").join(""), () => {
    expect menu("mayor's council") == ["1. Mayor’s Council", "2. Mayor's Youth Council"]
    expect menu("planning-zoning") == ["1. Planning–Zoning Board"]
    expect menu("youth\u{a0}council") == ["1. Mayor's Youth Council"]
    expect menu("STRASSE") == ["1. Straße Board"]
  })
}

test "a body whose whole name is typed is number 1, and still has to be picked" with scenarios {
  office = """
    body Ward 1 District 2
    notice 2
    complete 2027
    body Ward 2 District 2
    notice 5
    complete 2027
    body Forest Lake Council
    notice 1
    body Lake Forest Council
    notice 2
    """
  expected = """
    {search_prompt}
      1. Ward 2 District 2
      2. Ward 1 District 2
    {pick_prompt}
    Meeting date for Ward 2 District 2 (YYYY-MM-DD):
    Ward 2 District 2 meets Tue 2027-03-16
      Post by Tue 2027-03-09 (5 business days ahead)
      Skipped Tue 2027-03-16  meeting day
      Skipped Sun 2027-03-14  weekend
      Skipped Sat 2027-03-13  weekend

    {search_prompt}
      1. Lake Forest Council
      2. Forest Lake Council
    {pick_prompt}
    Meeting date for Lake Forest Council (YYYY-MM-DD):
    Lake Forest Council meets Tue 2027-03-16
      Post by Fri 2027-03-12 (2 business days ahead)
      Skipped Tue 2027-03-16  meeting day
      Skipped Sun 2027-03-14  weekend
      Skipped Sat 2027-03-13  weekend
      Warning: this body's holidays for 2027 are not marked complete

    {search_prompt}

    """
  with_file(office, () => {
    expect session("Ward 2 District 2\n1\n2027-03-16\nlake  FOREST council\n1\n2027-03-16\n")
      == expected
  })
}

test "a number picks from the latest list" with scenarios {
  with_file(county, () => {
    expect session("city\nboard\n1\n").ends_with("for Water Board (YYYY-MM-DD):\n")
    expect session("board\n2\n").ends_with("for École Board of Trustees (YYYY-MM-DD):\n")
  })
}

test "a number that isn't in the list is asked for again" with scenarios {
  number = each("0", "3", "-1", "-9223372036854775808", "99999999999999999999")
  with_file(county, () => {
    expect session("board\n{number}\n1\n").ends_with(
      "The list has no number {number}.\n{pick_prompt}\nMeeting date for Water Board (YYYY-MM-DD):\n"
    )
  })
}
