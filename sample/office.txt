# How this office counts days.
weekend: Saturday, Sunday
days: calendar
short period: none
day one: next day
closed day after: next
closed day before: previous
acceptance is called: none
closing is called: none

holiday: 2027-01-01 New Year's Day
holiday: 2027-01-18 King Day
holiday: 2027-02-15 Presidents' Day
holiday: 2027-05-31 Memorial Day
holiday: 2027-06-18 Juneteenth
holiday: 2027-07-05 Independence Day
holiday: 2027-09-06 Labor Day
holiday: 2027-11-11 Veterans Day
holiday: 2027-11-25 Thanksgiving
holiday: 2027-12-24 Christmas
