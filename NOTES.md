# Notes

## Open questions about the spec
None.

## Rules that must always hold
A *move* is a taking or a release.

1. A machine is charged to only one job on any day.
2. A stay's price is that of the cheapest mix of days, weeks and months that covers it.
3. A stay is priced, from start to end, at the rates that hold on its first day, whoever records it, whenever, and by whatever corrections. Only a deleted stay may differ, or one that was saved before rates had dates, as README.md says.
4. A stay's charges and credits, with those of the open months, add up to the cheapest price of its days as now recorded. Each month charges it the price so far, less all that earlier months charged. A deleted stay has no days. This holds even if the clock is put back into a closed month.
5. A month's statement has one line for each stay that has days in it or an amount that isn't zero, and a close saves just those charges.
6. A closed month is never reopened, and no charge is changed or removed. Its statement and download keep their lines, figures, marks and reasons through every late correction, change of rates and upgrade. So no machine or job is ever removed, nor a stay that a closed statement lists.
7. Once a month is closed, no foreman can add, change or delete a move within it. An accountant can, with a reason, and that's a late correction.
8. The log of moves is never rewritten, and a deleted stay can't be changed again.
9. What a foreman is told about another week, and about the days already paid for, is what the job would be charged at the stay's rates.
10. A stay that has been carried on costs just what it would have if the machine had never been released in between, and no taking is refused because it would carry one on.
11. A taking is saved as its form said, or its sender is told how it differs. That notice isn't saved, so it's lost if the page is reloaded or closed, even before the answer has come.
12. While a stay's job is finished or its machine retired, a foreman can't change what it's charged, and is told why in place of the buttons. An accountant may correct or delete it, but can't clear its last day.
13. Nobody sees or does more than this:

| | Sees | Does |
|-|-|-|
| A visitor | The sign-in form | Nothing |
| A foreman | Every machine, its rates and their dates, which job has had it when, and that job's number and foremen, though that lets them work out what other jobs pay. The charges, log and late corrections' reasons of their own jobs only | Takes and releases machines for their own jobs, and corrects or deletes those stays |
| An accountant | Everything | All that, for any job. Manages machines and jobs, sets rates, closes months, makes late corrections, and invites or disables foremen |
| An admin | Everything | All that, and gives out roles. They can demote or disable another admin |

## Other rules
Dates:
- Every calendar day of a stay counts, with weekends, the day that a machine is taken and the day that it's released. So the job that releases a machine pays for the day of a handover, and the next job's stay starts the day after.
- A release or a change of rates can't be dated after today, nor a taking after tomorrow. Tomorrow is for a machine that was released today, and the form says that the stay starts tomorrow only while that's its first day.
- No day that's entered, for a move or for rates, can be over 330 days back, which catches last year's number. A saved day that's older remains valid, so its stay can still be released, or have its other day corrected.
- A stay's dates are always shown with their year.
- A Release dialog that's left open past midnight keeps the date that it had.
- While the clock shows a closed day, a stay that starts after tomorrow is shown with its date, and with no quote for another week. The log and a close are stamped with the clock's own time.

Rates:
- A rate is from 0.01 to 1,000,000. A week costs at least as much as a day, and a month at least as much as a week.
- Of two mixes with the same price, the one that covers more days is used.
- New rates take the place of any dated that day or later. Stays that begin on that day or later move to them, even on a finished job but not if they're deleted, and the job's log shows each one whose rates changed. A day in a closed month makes it a late correction.
- Entering a day counts as a change of rates even if the rates are left as they are. So the latest ones can be made to begin earlier, and the machine no longer has only its first. With no day, changing only a tag, name or kind reprices nothing.
- Where new rates need a day, the form and the refusal say that earlier days keep the first rates.
- Correcting a stay's first day gives it that day's rates. The log shows that as a correction.
- The lists of machines show today's rates. The form for changing one has its latest, and lists them all with their dates. The form for taking one shows those of the first day that's entered.

Carrying on:
- A job that takes a machine from the day after its own stay of it ended carries on that stay, whoever records it. The stay gets the last day that was entered, or none, and the job's log gains one entry, with the days that were entered.
- The form says so before it's saved, and gives that stay's first day and rates.
- The limits on a taking apply to the days that were entered, and not to the earlier stay's.
- Nothing else joins stays. A taking after a deleted stay starts a new one, a taking isn't joined to a stay that follows it, and a correction joins none.
- Carrying on a stay that ended in a closed month is a late correction, even if it ended on that month's last day. A taking from the first open day only does so if the accountant gives a reason, which the form lets them leave blank. Otherwise it starts a new stay, which may cost the job more, and the form says why.
- A taking is saved by the stays, rates and closes that there are when it arrives. If that differs from what its form said, in whether it carries on a stay, that stay's first day, or its rates, the sender gets a notice in place of the usual message, until they dismiss it. It says whether a stay was started or carried on, with its first day and rates. If a close kept two stays apart, it says so, and that the accountant can join them.

Months:
- The months that are closed are calendar months. The first is the month of the earliest stay, and closing it closes all that came before.
- A month isn't closed if any of its stays, moves, charges, marks or reasons have changed since the accountant saw them. A release in a later month doesn't stop it.
- A closed statement shows the present names of its jobs and machines, and each stay's last day as it's now known. But once a stay is corrected late, its lines in the months that were closed by then keep the dates that they showed.
- The download is for a spreadsheet, and not for importing into accounts. A job number or tag such as 0012 or 27-01 gets a ' before it. One such as MAR12 doesn't, so Excel may take it for a date.

Late corrections:
- Recording, releasing, correcting or deleting a stay is a late correction if it adds, moves or removes a move in a closed month. A foreman is refused, and told to ask the accountant.
- It needs a reason of up to 200 characters, not counting spaces at its ends, and that can't be blank. The form asks for it, and names the month that will take the difference. A reason that comes with any other change is dropped.
- The job's log shows the reason. A change of rates shows it beside each stay that it reprices, so one that reprices none is in no log.
- The difference may be a credit, so a job's or a month's total may be below zero. A line's days, and a month's machine days, count only days in that month.
- Where a stay's closed days now cost more or less than was charged for them, its line is marked "Late correction", with that difference and the stay's latest reason. The download has those in its last two columns, where a credit is a plain negative number.
- While a stay that has been moved begins in an open month, its foreman may change it again, and that changes none of its closed lines.
- A deleted stay that a closed statement lists keeps its page and its place in its job's list, marked as deleted. Any other is gone, apart from the log.

Machines and jobs:
- No two machines have the same tag, and no two jobs the same number, whatever their capitals.
- A retired machine can't be taken, and a finished job can't take one, even for a missed stay. A machine can't be retired while a job has it, nor a job finished while it has a machine.
- A stay that's on the wrong job or machine is deleted and recorded again.
