// Why a file is refused, and what the clerk is told.

pub table Problem   | message: Str {
  not_utf8          | "the line isn't UTF-8"
  control_char      | "the line has a control character"
  before_any_body   | "there has to be a body line above this one"
  no_name           | "the body has no name"
  repeated_name     | "another body has this name"
  no_notice         | "the body has no notice line"
  repeated_notice   | "the body already has a notice line"
  bad_notice        | "expected a number of business days, 1 or more"
  bad_date          | "expected a real date, written like 2027-01-18"
  bad_year          | "expected one year of four digits, and nothing after it"
  date_in_body_name | "each date needs a line of its own"
  no_such_day       | "no year has that day"
  bad_observed      | "only a holiday's month and day can be observed"
  bad_move          | "only a meeting can be moved to the next business day"
  until_too_early   | "the until date is earlier than the from date"
  bad_cancel        | "expected a real date, written like 2027-01-18, and nothing after it"
  idle_cancel       | "the body has no recurring meeting on that day"
  unknown_word      | "a line has to begin with body, notice, holiday, meeting, cancel, complete or #"
  bad_recurrence
    | "expected days like every July 4, every Monday or every last Monday of May, "
      + "and a colon before any name"
  unquoted_digit
    | "the name has a digit and isn't in double quotes: "
      + "give each day its own line, or put the name in quotes"
  observed_in_name
    | "a name never adds an observed day: "
      + "put the word observed before the colon, right after the day, or put the name in quotes"
}

pub data Mistake { line_number: Int, problem: Problem }
