# Notes

## Open questions about the spec
Each has the answer that the program gives today.

- **How long is a month's rate good for?** 28 days, as is usual in equipment rental. The months that the accountant closes are calendar months.
- **Which days count?** Every calendar day, with weekends, the day that a machine is taken and the day that it's released.
- **Who pays for the day on which a machine changes sites?** The job that releases it. The next job's stay starts the day after.
- **Is it one stay if a job releases a machine and takes it again the next day?** No, it's two, and each is priced by itself. To carry on with the first, clear its last day.
- **What does a change of rates do to a stay that has begun?** Nothing. A stay keeps the rates that its machine had when it was recorded. Until a closed month has charged it, an accountant can move it to the current rates.
- **May the accountant change a closed month, or reopen it?** No. The spec only forbids foremen, but nobody can, since its charges may have been posted elsewhere. So a release that was forgotten until after the close can't be dated before the first open day.
- **May a foreman get around a change of rates?** Yes, until the stay's first month is closed. Deleting it and recording it again gives it the new rates, and correcting an older stay's dates carries the old rates to new days. Both show in the job's log. The alternative is to date each change of rates, and price a stay by its first day.
- **May a foreman correct a stay once its job is finished or its machine retired?** Yes, in open months, as long as it keeps a last day. So they can still add days to it, up to today. The alternative is to leave that to an accountant.
- **May a foreman see other jobs' dates and every machine's rates?** Yes, so that they can find a machine, though it lets them work out what those jobs pay.
- **Is there a limit on how many moves someone records?** No, since everyone is invited. The log is kept in memory and for good, so a script that's signed in as a foreman could fill the server. The alternative is a daily quota.
- **Is the downloaded statement for a spreadsheet, or for importing into accounts?** A spreadsheet. A job number or tag such as 0012 or 27-01 gets a ' before it, which an import would keep. One such as MAR12 doesn't, so Excel may take it for a date. The alternatives are to mark every one, or none.

## Rules that must always hold
1. A machine is charged to only one job on any day.
2. A stay's price is that of the cheapest mix of days, weeks and months that covers it.
3. A stay's charges add up to its price for all of its days in closed months. Each closed month that it has days in charges it once: the price so far, less what earlier months charged.
4. Once a month is closed, nobody can add, change or delete a move within it. A move is a taking or a release.
5. A charge is never changed or removed, and a closed month is never reopened.
6. Only an accountant sets rates, manages machines and jobs, and closes a month.
7. Only a job's own foremen, or an accountant, record its moves.
8. The log of moves is never rewritten.
9. A month's statement has every stay with days in it. A close saves just those charges, and the statement keeps its figures from then on. So no machine or job is ever removed.
10. What a foreman is told about another week, and about the days already paid for, is what the job would be charged at the stay's rates.

Who may see and do what:

| | Sees | Does |
|-|-|-|
| A visitor | The sign-in form | Nothing. Everyone is invited |
| A foreman | Every machine, its rates, which job has had it when, and that job's number and foremen. The charges and log of their own jobs only | Takes and releases machines for their own jobs, and corrects or deletes those stays |
| An accountant | Everything | All that, for any job. Adds machines and jobs, sets rates, closes months, and invites or disables foremen |
| An admin | Everything | All that, and gives out roles |

## Other rules
- A release can't be dated after today, nor a taking after tomorrow. Tomorrow is for a machine that another job released today.
- A move can't be dated more than 366 days back, which catches a mistyped year.
- Months are closed in order, each only after it has ended. The first is the month of the earliest stay, and closing it closes all that came before.
- A Release dialog that's left open past midnight keeps the date that it had.
- A stay that's on the wrong job or machine is deleted and recorded again.
- A month isn't closed if any of its stays, moves or charges have changed since the accountant saw them. A release in a later month doesn't stop it.
- A closed statement shows the present names of its jobs and machines, and each stay's last day as it's now known.
- A rate is from 0.01 to 1,000,000. A week costs at least as much as a day, and a month at least as much as a week.
- Of two mixes with the same price, the one that covers more days is used.
- No two machines have the same tag, and no two jobs the same number, whatever their capitals.
- A retired machine can't be taken, and a finished job can't take one. A machine can't be retired while a job has it, nor a job finished while it has a machine.
