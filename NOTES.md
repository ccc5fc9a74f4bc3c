# Notes

## Open questions about the spec
None.

## Rules that must always hold
1. A machine is charged to only one job on any day.
2. A stay's price is that of the cheapest mix of days, weeks and months that covers it.
3. A stay's charges add up to its price for all of its days in closed months. Each closed month that it has days in charges it once: the price so far, less what earlier months charged.
4. Once a month is closed, nobody can add, change or delete a move within it, not even an accountant. A move is a taking or a release.
5. A charge is never changed or removed, and a closed month is never reopened.
6. Only an accountant sets rates, manages machines and jobs, and closes a month.
7. Only a job's own foremen, or an accountant, record its moves.
8. The log of moves is never rewritten.
9. A month's statement has every stay with days in it. A close saves just those charges, and the statement keeps its figures from then on. So no machine or job is ever removed.
10. What a foreman is told about another week, and about the days already paid for, is what the job would be charged at the stay's rates.
11. A stay is priced, from start to end, at the rates that hold on its first day, whoever records it, whenever, and by whatever corrections. Only a stay that was saved before rates had dates may differ, as README.md says.
12. No change of rates alters a closed month, and saved data opens with the same statements.
13. A foreman can't change what a finished job, or a retired machine's stay, is charged.

Who may see and do what:

| | Sees | Does |
|-|-|-|
| A visitor | The sign-in form | Nothing. Everyone is invited |
| A foreman | Every machine, its rates and their dates, which job has had it when, and that job's number and foremen. The charges and log of their own jobs only | Takes and releases machines for their own jobs, and corrects or deletes those stays, unless the job is finished or the machine retired |
| An accountant | Everything | All that, for any job. Adds machines and jobs, sets rates, closes months, and invites or disables foremen |
| An admin | Everything | All that, and gives out roles |

## Other rules
Rates:
- A monthly rate covers 28 days. The months that the accountant closes are calendar months.
- A machine's first rates hold for all earlier days.
- A change of rates holds from today, unless the accountant enters another day. That can't be after today, in a closed month or over 366 days back.
- New rates take the place of any dated that day or later. Stays that begin on that day or later move to them, even on a finished job, and the job's log shows each one whose rates changed. Earlier stays keep theirs. That's also how a mistyped rate is put right.
- Entering a day counts as a change of rates even if the rates are left as they are, so the present ones can be made to begin earlier. With no day, changing only a tag, name or kind reprices nothing.
- Correcting a stay's first day gives it that day's rates. The log shows that as a correction.
- The form for changing a machine lists its rates with their dates, and the form for taking one shows those of the first day that's entered. The lists of machines show today's.
- A rate is from 0.01 to 1,000,000. A week costs at least as much as a day, and a month at least as much as a week.
- Of two mixes with the same price, the one that covers more days is used.

Stays:
- Every calendar day counts, with weekends, the day that a machine is taken and the day that it's released.
- The job that releases a machine pays for the day of a handover. The next job's stay starts the day after.
- Releasing a machine and taking it again the next day makes two stays, each priced by itself. To carry on with the first, clear its last day.
- A release can't be dated after today, nor a taking after tomorrow. Tomorrow is for a machine that another job released today.
- A move can't be dated more than 366 days back, which catches a mistyped year.
- A Release dialog that's left open past midnight keeps the date that it had.
- A stay that's on the wrong job or machine is deleted and recorded again.
- There's no quota on moves.
- Foremen see other jobs' dates and every machine's rates, so that they can find a machine, though it lets them work out what those jobs pay.

Months:
- Months are closed in order, each only after it has ended. The first is the month of the earliest stay, and closing it closes all that came before.
- A month isn't closed if any of its stays, moves or charges have changed since the accountant saw them. A release in a later month doesn't stop it.
- A closed statement shows the present names of its jobs and machines, and each stay's last day as it's now known.
- A release that was forgotten until after a close can't be dated before the first open day.
- The download is for a spreadsheet, and not for importing into accounts. A job number or tag such as 0012 or 27-01 gets a ' before it. One such as MAR12 doesn't, so Excel may take it for a date.

Machines and jobs:
- No two machines have the same tag, and no two jobs the same number, whatever their capitals.
- A retired machine can't be taken, and a finished job can't take one. A machine can't be retired while a job has it, nor a job finished while it has a machine.
- While a stay's job is finished or its machine retired, only an accountant may correct or delete it, and they can't clear its last day. The foreman is told why, in place of the buttons.
