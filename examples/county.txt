# A made-up county. The lines below a "body" line belong to that body alone.

body City Council
notice 3
holiday 2026-12-25 Christmas Day
holiday 2027-01-01 New Year's Day
holiday 2027-01-18 Martin Luther King Jr. Day
holiday 2027-02-15 Presidents' Day
meeting 2027-01-05 Regular session
meeting 2027-01-19 Budget hearing
meeting 2027-02-16 Regular session

body Planning Commission
notice 5
holiday 2027-01-01 New Year's Day
holiday 2027-02-12 Lincoln's Birthday
holiday 2027-02-15 Presidents' Day
meeting 2027-01-19
meeting 2027-02-17 Rezoning hearing

body Water Board
notice 2
holiday 2027-01-01 New Year's Day
meeting 2027-01-19
