# A made-up county. The lines below a "body" line belong to that body alone.

body City Council
notice 3
holiday 2026-12-25 Christmas Day
holiday 2027-01-01 New Year's Day
holiday 2027-01-18 Martin Luther King Jr. Day
holiday 2027-02-15 Presidents' Day
holiday 2027-05-31 Memorial Day
holiday 2027-06-18 Juneteenth (observed)
holiday 2027-07-05 "4th of July (observed)"
holiday 2027-09-06 Labor Day
holiday 2027-10-11 Columbus Day
holiday 2027-11-11 Veterans Day
holiday 2027-11-25 Thanksgiving Day
holiday 2027-11-26 Day after Thanksgiving
holiday 2027-12-24 Christmas Day (observed)
holiday 2027-12-31 New Year's Day (observed)
complete 2027
meeting 2027-01-05 Regular session
meeting 2027-01-19 Budget hearing
meeting 2027-02-16 Regular session

# These two have only their first holidays so far, so their deadlines come with a warning.

body Planning Commission
notice 5
holiday 2027-01-01 New Year's Day
holiday 2027-02-12 Lincoln's Birthday
holiday 2027-02-15 Presidents' Day
meeting 2027-01-19
meeting 2027-02-17 Rezoning hearing

body Water Board
notice 2
holiday 2027-01-01 New Year's Day
meeting 2027-01-19
