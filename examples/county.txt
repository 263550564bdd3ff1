# A made-up county. The lines below a "body" line belong to that body alone.

body City Council
notice 3
holiday every January 1 observed: New Year's Day
holiday every third Monday of January: Martin Luther King Jr. Day
holiday every third Monday of February: Presidents' Day
holiday every last Monday of May: Memorial Day
holiday every June 19 observed from 2021-06-19: Juneteenth
holiday every July 4 observed: "4th of July"
holiday every first Monday of September: Labor Day
holiday every second Monday of October: Columbus Day
holiday every November 11 observed: Veterans Day
holiday every fourth Thursday of November: Thanksgiving Day
holiday every day after fourth Thursday of November: Day after Thanksgiving
holiday every December 25 observed: Christmas Day
complete 2027
meeting every third Tuesday of the month: Regular session

# January's session is moved up, to make room for the budget.
cancel 2027-01-19
meeting 2027-01-05 Regular session
meeting 2027-01-19 Budget hearing

# These two have only their first holidays so far, so their deadlines come with a warning.

body Planning Commission
notice 5
holiday every January 1 observed: New Year's Day
holiday 2027-02-12 Lincoln's Birthday
holiday every third Monday of February: Presidents' Day
meeting 2027-01-19
meeting 2027-02-17 Rezoning hearing

body Water Board
notice 2
holiday every January 1 observed: New Year's Day
meeting 2027-01-19
meeting every Monday from 2027-03-01 until 2027-06-28: Budget
