# Notes

## Open questions about the spec
- **Can a body require 0 business days?** The deadline has to be a business day that is itself
  counted, and that can't add up to 0. So a requirement is 1 or more, and 0 is refused.
- **Is a holiday on a weekend observed on the Friday or the Monday?** The spec counts only declared
  holidays, so nothing is moved. The office has to declare the observed day.
- **What does it mean to check a month?** It's taken to mean giving the deadline and the skipped days
  of every meeting held in that month. Nothing records when a notice went up, and nothing is compared
  with today's date.

## Rules that must always hold
1. The deadline is a business day for that body: never a weekend, and never one of its holidays.
2. From the deadline up to the meeting there are exactly as many business days as the body requires,
   counting the deadline and not the meeting day.
3. No later day would meet the requirement, and a notice posted on or before the deadline is never late.
4. One body's holidays never affect another body's count.
5. Every day that was skipped is listed, once, with a true reason, and no other day is.
6. A month's check leaves out no meeting of that month, and gives each the deadline that it has alone.
7. A mistake in the list of bodies is never passed over, since a lost holiday would make a notice late.
