# Charge It to the Job

A contractor's log of its own machines on building sites. Each stay is charged to its job at the cheapest mix of daily, weekly and monthly (28-day) rates, as they stood on its first day.

- **Foremen** take and release machines, and see how many more days are paid for and what another week would add. If a job takes a machine back from the day after it released it, that carries on the same stay. A calendar shows which job has had each machine, and each job has a log of who recorded what.
- **The accountant** sets the rates and the day from which they hold, checks each month's statement, closes it, and downloads it as a spreadsheet. They can also put right a mistake in a closed month, with a reason. That's a *late correction*, and the first open month takes the difference.

[NOTES.md](NOTES.md) has the rules.

## Starting it

    ADMIN_EMAIL=you@example.com ADMIN_PASSWORD='a long password' stet run --watch

Sign in at http://127.0.0.1:8081, and the first screen says what to set up. Everyone else is invited, and `stet run` prints the mail that it would send. An admin can do all that an accountant can, and can demote or disable another admin. That command and `stet test` need Node 22.15 or later.

## Fixing mistyped rates

A machine's first rates hold for all days before its first change. So to fix them, enter a day no later than the machine's first use. The app insists on a day only while the machine has just its first rates, and no stay but deleted ones. For any other machine a blank day still means today, and the mistake stays in force for earlier days.

## If the clock is wrong

While the server's clock shows a day in a closed month, the first open day counts as today, on every screen and for every limit. So charges stop at that day, and its month can't be closed, until the clock is put right or catches up. A jump of over 30 days signs everyone out.

## Data from earlier releases

In data from before rates had dates, a machine's present rates count as its first, since its earlier ones weren't saved. A saved stay keeps the rates that it has until its first day is corrected or a change of rates covers it. So it may cost more or less than it would if it were deleted and recorded again, which a foreman can do while its first month is open. For the same reason, a late correction of its first day may leave a difference even after it's undone. To bring a machine's stays into line, enter its rates again with the days from which they held, oldest first.

Stays that were saved back to back remain apart. To make one of two, delete the later and record its days again. That's also how the accountant joins two that a close kept apart, by giving a reason.

Take a backup before upgrading, since an earlier release may not start on what this one has saved.

## What's proved

**Prices,** for all rates and every length of stay (share/pricing_proofs.stet, share/period.stet and share/outlook.stet):
- Each calendar day of a stay is counted once, including the first and the last.
- The chosen mix covers the stay, and no mix that covers it costs less.
- Releasing a machine sooner never costs more.
- The days that are called paid for are exactly those that add nothing to the price.
- Another week, and each of its days, is quoted at just what it would add. That's never a refund, and never more than the weekly or daily rate.

**Every change that the server can save** (src/rules.stet, with src/specs.stet and src/change_specs.stet). These are also checked before each save:
- No two stays of a machine share a day.
- Each saved charge is the stay's price through that month, as the stay was then recorded, less all that earlier months had charged it. After each close, every stay's charges add up to the cheapest price of its closed days.
- Until it's corrected late, a stay has one charge for each closed month that it has days in, and no others, and they always add up to that price.
- No foreman, and no close, adds, changes or deletes a move in a closed month, or changes a stay's job, machine or rates on a closed day.
- No charge or log entry is changed or removed, no machine or job is removed, and no month is reopened. A stay that a closed statement lists is never removed, and a deleted one isn't changed again, apart from getting its credit.
- Only an accountant or an admin changes machines, rates or jobs, or closes a month. A foreman changes only their own jobs' stays, and none while its job is finished or its machine retired.
- Every stay has its machine's rates for its first day, unless it's deleted or is one of the older stays described above. A foreman only changes a stay's rates by changing its first day.

It's also proved that months are closed whole and in order, and that the first close skips no month that has a stay.

**A mistyped year** (src/dates.stet): the check of an entered day refuses just those that are over 330 days back. That includes any day up to tomorrow that's typed with an earlier year. That each request makes this check is only tested.

**Taking a machine** (src/changes.stet, with src/taking_specs.stet):
- If a job's stay of a machine ended on the day before it takes that machine, the stay is carried on, unless it's deleted. If it ended in a closed month, only an accountant with a reason carries it on. Any other taking starts a new stay, and no other stay changes.
- A stay that's carried on keeps its first day, rates and charges, and gets the taking's last day. So it's priced as if it had never been released.
- The step that describes a saved taking gives its stay's first day and rates as they were saved. The rest of the answer, comparing it with the form, and telling the sender are only tested.
- A taking is only accepted if the machine is in service and free on those days, and the job isn't finished.
- The step that records a taking never refuses it because it would carry on a stay. That it passes the checks around that step, such as the limits on dates, is only tested.

**Changing a machine** (src/machines.stet, with src/change_specs.stet):
- New rates hold from the day that was entered, or else today, and earlier days keep theirs. A day in a closed month needs a reason.
- If the machine has only its first rates, and no stay but deleted ones, its rates don't change unless a day is entered.
- The machine's stays that begin on that day or later move to the new rates, unless they're deleted. No other stay does.
- If the rates are left alone and no day is entered, no stay and no day's rates change.

**Statements** (src/months.stet and src/stay.stet, with src/month_specs.stet and src/stay_specs.stet):
- An open month's statement has one line for each stay that has days in it or an amount that isn't zero, and no others. It stops at today. Each line has its stay's job and machine, and the figures that its days and rates give. A job's total is the sum of its lines.
- A line is marked "Late correction" exactly when the stay's earlier days cost more or less than was charged for them. The mark has that difference, and the stay's reason. That it's the latest reason is only tested.
- A stay's charges and credits, with those of the open months, add up to the cheapest price of its days as now recorded, or to nothing if it's deleted. They're the lines that the statements have for it. That holds even if the server's clock is put back into a closed month.
- The charges that the server sends for a stay's page, and for a job's list of stays, add up to the cheapest price of the days that it sends with them.
- Today is the clock's day, or the first open day while the clock shows a closed one.
- A month is only closed once the clock has passed its last day. The close saves just the charges on its statement at that moment, and the month's stays, moves, charges, marks, reasons and totals are the ones that the accountant saw.
- A closed statement keeps its stays, their first days, figures, marks and reasons, whatever is done later, and gains no line. Each line stays with the same job and machine, but shows their present number, tag and names.
- A closed line's last day can still change, as when the machine is released in an open month. It's fixed for good once the stay's closed days are corrected.

**Where the proofs stop:**
- They take Stet's store, sign-in and dates on trust, and don't cover finding today's date in the company's time zone.
- They don't show that a valid request is accepted, or that none panics.
- They don't show that what's saved is what was typed. That a move gets the dates that were entered, that a machine gets the rates that were entered, and what counts as a reason, are only tested. So are the log's entries, and who may give out roles.
- The statement is the only screen whose figures are all proved as the server sends them. What's on site, the list of months, and the rest of a stay's page and a job's use the proved sums, but are only tested.
- All that the browser does is only tested. That includes what a form says before it's saved, the totals that a screen adds up, the order of a statement's lines, and the download.
- They start from an empty store. If another release saved the data, a start checks that no day is shared, that each charge is the price so far less the earlier ones, and that a stay with no late correction has one for each of its closed months. It can't tell whether that release changed a closed month, and doesn't compare a stay's rates with its machine's.

## What's only checked or tested

Three rules are checked before each save, and not proved: that a change to a closed month's moves puts a reason in the log, that no stay is still going on a retired machine or a finished job, and that only an accountant sets someone else's name.

src/seasons.tests plays months of random takings, some of which carry on a stay, releases, corrections, deletions, dated changes of rates, late corrections of each kind, closes, clocks that are put back and crashes on the real server, with two machines and two jobs. After each step it compares the server with the wall calendar in src/wall.tests. That tests that a valid move, change of rates or close is accepted, that a move is saved as it was asked for, the answer to a taking, that a machine's first rates hold for earlier days, that rates can't begin after today, which changes need a reason, the log, retiring and finishing, the list of months, a job's list of stays, and the calendar.

Examples test the 330-day limit in each field for a day, a reason's length, time zones, people who act at the same time, and everything on the screens and in the spreadsheet. That includes a dialog that's left open while things change, a change while a taking is on its way, jobs and people who share a name, and reaching each tooltip by keyboard. src/older_data.tests opens small stores that were saved before rates had dates, before late corrections and before stays were carried on, and reads back their statements.

Who can see what is tested in src/access.tests, which includes that no reply or refusal to a foreman changes when one of another job's stays from before rates had dates is repriced, or with the reason for another job's late correction. Only the two functions that fetch whole stays for a foreman are proved to give just their own jobs'. Rates and dates are open to every foreman, so one could work out what another job pays, to the cent for any later stay.

## The code

Start with share/pricing.stet and src/stay.stet, which work out the charges. src/state.stet has the saved data, src/changes.stet the ways that stays change, and src/access.stet who may see them. The files named for specs and proofs are never run. The other files in src/ are what the screens in site/src/ call. Run `stet accept` after changing a saved type. Amounts are shown in the currency that share/rates.stet names.

The page uses Stet's look, data tables, dialogs, menus, tabs, toasts, tooltips and combobox. The calendar isn't an extra/data_table, since its bars span columns, and a machine's dated rates are a plain list, since there's nothing to sort or search. The machine picker has the combobox's list under a search field of its own, since the page warns of unsaved typing when a whole `Combobox` is removed.

## Putting it online
Stet's pages are experimental, and `stet doc KNOWN.pages` lists their known bugs.

For a hosting service, run `stet release --verify --target x86_64-linux-gnu` and then `stet deploy docker`, which adds a Dockerfile and out/backup. Ship everything in out/, and give it these settings. `stet doc DEPLOY BACKUPS` has the rest.
- HOST=0.0.0.0 serves other machines, and PORT is 8080 by default. HOSTS lists the names that people call it by, separated by commas, such as notes.example.com or a router's nas.lan or nas.fritz.box. The server refuses any other, apart from an address or a local name such as localhost.
- STET_BEHIND_PROXY=https says that a proxy in front of it handles TLS. With no proxy, as on a local network, set it to `none`. Passwords and cookies then travel unencrypted.
- DATA is the folder that it saves in, which has to be on a disk that lasts. After the first start, set DATA_THERE=1, so that it won't start empty if that disk is missing. Back it up with `out/backup --from FOLDER --to NEW_FOLDER`, and never with cp.
- TZ is the company's time zone, such as America/Chicago, and decides when a day and a month end. Without it the machine's own is used, which in a container is often UTC.
- ADMIN_EMAIL and ADMIN_PASSWORD add an admin. Use an address that's yours, since its mail can reset the password. If no admin can sign in, a new address adds another.
- SMTP is the mail relay's HOST:PORT, and SMTP_LOGIN is user:password@HOST if it needs a login. MAIL_FROM is the sender's address, and SITE_URL is where a mail's links lead.
