# Charge It to the Job

A contractor's log of its own machines on building sites. Each stay is charged to its job at the cheapest mix of daily, weekly and monthly (28-day) rates, as they stood on its first day.

- **Foremen** take and release machines, and see how many more days are paid for and what another week would add. If a job takes a machine back from the day after it released it, that carries on the same stay. A calendar shows which job has had each machine, and each job has a log of who recorded what.
- **The accountant** sets the rates and the day from which they hold, checks each month's statement, closes it, and downloads it as a spreadsheet. They can also put right a mistake in a closed month, with a reason. That's a *late correction*, and the first open month takes the difference.

[NOTES.md](NOTES.md) has the rules.

## Starting it

    ADMIN_EMAIL=you@example.com ADMIN_PASSWORD='a long password' stet run --watch

Sign in at http://127.0.0.1:8081, and the first screen says what to set up. Everyone else is invited, and `stet run` prints the mail that it would send. An admin can do all that an accountant can, and can demote or disable another admin. That command and `stet test` need Node 22.15 or later.

## Data from earlier releases

In data from before rates had dates, a machine's present rates count as its first, since its earlier ones weren't saved. A saved stay keeps the rates that it has until its first day is corrected or a change of rates covers it. So it may cost more or less than it would if it were deleted and recorded again, which a foreman can do while its first month is open. For the same reason, a late correction of its first day may leave a difference even after it's undone. To bring a machine's stays into line, enter its rates again with the days from which they held, oldest first.

Stays that were saved back to back remain apart. To make one of two, delete the later and record its days again.

Take a backup before upgrading, since an earlier release may not start on what this one has saved.

## What's proved

**Prices,** for all rates and every length of stay (share/pricing_proofs.stet, share/period.stet and share/outlook.stet):
- Each calendar day of a stay is counted once, including the first and the last.
- The chosen mix covers the stay, and no mix that covers it costs less.
- Releasing a machine sooner never costs more.
- The days that are called paid for are exactly those that add nothing to the price.
- Another week, and each of its days, is quoted at just what it would add. That's never a refund, and never more than the weekly or daily rate.

**Every change that the server can save** (src/rules.stet, with src/specs.stet and src/change_specs.stet). These are also checked before each save:
- No two stays of a machine share a day.
- Each saved charge is the stay's price through that month, as the stay was then recorded, less all that earlier months had charged it. After each close, every stay's charges add up to the cheapest price of its closed days.
- Until it's corrected late, a stay has one charge for each closed month that it has days in, and no others, and they always add up to that price.
- No foreman, and no close, adds, changes or deletes a move in a closed month, or changes a stay's job, machine or rates on a closed day.
- No charge or log entry is changed or removed, no machine or job is removed, and no month is reopened. A stay that a closed statement lists is never removed, and a deleted one isn't changed again, apart from getting its credit.
- Only an accountant or an admin changes machines, rates or jobs, or closes a month. A foreman changes only their own jobs' stays, and none while its job is finished or its machine retired.
- Every stay has the rates that its machine has for its first day. The exceptions are a deleted one, and one that an earlier release saved with other rates, while it keeps those and its first day. A foreman only changes a stay's rates by changing its first day.

It's also proved that months are closed whole and in order, and that the first close skips no month that has a stay.

**Taking a machine** (src/changes.stet, with src/taking_specs.stet):
- A taking carries on a stay just if the job's own stay of that machine ended on the day before, and isn't deleted. If that day is closed, it also takes an accountant with a reason. Any other taking starts a new stay, with the days that were entered. No other stay changes.
- A stay that's carried on keeps its first day, rates and charges, and gets the last day that was entered. So it's priced as if it had never been released.
- A taking is only accepted if its machine is in service and free on the days that were entered, and its job isn't finished. No earlier stay then gets it refused, so long as it comes from the job's foreman or an accountant, and from an accountant with a reason if its first day is closed. That it gets past the limits on its dates, and the three unproved rules below, is only tested. So are its entry in the log, and what the form says of it.

**Changing a machine** (src/machines.stet, with src/change_specs.stet):
- New rates hold from the day that was entered, or else today, and a closed day can't be entered without a reason. Earlier days keep their rates. Just that machine's stays that begin on that day or later, and aren't deleted, move to the new ones.
- If the rates are left alone and no day is entered, no stay and no day's rates change.

**Statements** (src/months.stet and src/stay.stet, with src/month_specs.stet and src/stay_specs.stet):
- An open month's statement has one line for each stay that has days in it or an amount that isn't zero, and no others. It stops at today. Each line has its stay's job and machine, and the figures that its days and rates give. A job's total is the sum of its lines.
- A line is marked just if the stay's earlier days cost more or less than was charged for them, and has that difference and the reason that's saved with the stay. That this is the latest one that was typed is only tested.
- A stay's charges and credits, with those of the open months, add up to the cheapest price of its days as now recorded, or to nothing if it's deleted. They're the lines that the statements have for it. The sum isn't claimed if the server's clock is put back into a closed month.
- A month is only closed after its last day. The close saves just the charges on its statement at that moment, and the month's stays, moves, charges, marks, reasons and totals are the ones that the accountant saw.
- A closed statement keeps its stays, their jobs, first days, figures, marks and reasons, whatever is done later, and gains no line. A change to a stay's closed days also fixes the last day that its closed lines show. Until then that's shown as it's now known, and names always are. The order of the lines, and the download, are only tested.

**Where the proofs stop:**
- They take Stet's store, sign-in and dates on trust, and don't cover finding today's date in the company's time zone.
- They say nothing of a call that panics. Apart from a taking, they say nothing of one that's refused either, so they don't show that a valid one is accepted.
- They end at the server's replies and the functions in share/. What a screen passes to those, and then draws, is only tested.
- They start from an empty store. If another release saved the data, a start checks that no day is shared, that each charge is the price so far less the earlier ones, and that a stay with no late correction has one for each of its closed months. It can't tell whether that release changed a closed month, and doesn't compare a stay's rates with its machine's.

## What's only checked or tested

Three rules are checked before each save, and not proved: that a change to a closed month's moves puts a reason in the log, that no stay is still going on a retired machine or a finished job, and that only an accountant sets someone else's name.

src/seasons.tests plays months of random takings, some of which carry on a stay, releases, corrections, deletions, dated changes of rates, late corrections of each kind, closes and crashes on the real server, with two machines and two jobs. After each step it compares the server with the wall calendar in src/wall.tests. That tests that a valid move, change of rates or close is accepted, that a move is saved as it was asked for, that a machine's first rates hold for earlier days, that rates can't begin after today, which changes need a reason, the log, retiring and finishing, the list of months, a job's list of stays, and the calendar.

Examples test the 366-day limit, a reason's length, time zones, people who act at the same time, and everything on the screens and in the spreadsheet. That includes a dialog that's left open while things change, jobs and people who share a name, and reaching each tooltip by keyboard. src/undated.tests, src/uncorrected.tests and src/unjoined.tests open small stores that were saved before rates had dates, before late corrections and before stays were carried on, and read back their statements.

Who can see what is tested in src/access.tests, which includes that no reply or refusal to a foreman changes when one of another job's stays from before rates had dates is repriced, or with the reason for another job's late correction. Only the two functions that fetch whole stays for a foreman are proved to give just their own jobs'. Rates and dates are open to every foreman, so one could work out what another job pays, to the cent for any later stay.

## The code

Start with share/pricing.stet and src/stay.stet, which work out the charges. src/state.stet has the saved data, src/changes.stet the ways that stays change, and src/access.stet who may see them. The files named for specs and proofs are never run. The other files in src/ are what the screens in site/src/ call. Run `stet accept` after changing a saved type. Amounts are shown in the currency that share/rates.stet names.

The page uses Stet's look, data tables, dialogs, menus, tabs, toasts, tooltips and combobox. The calendar isn't an extra/data_table, since its bars span columns, and a machine's dated rates are a plain list, since there's nothing to sort or search. The machine picker has the combobox's list under a search field of its own, since the page warns of unsaved typing when a whole `Combobox` is removed.

## Putting it online
Stet's pages are experimental, and `stet doc KNOWN.pages` lists their known bugs.

For a hosting service, run `stet release --verify --target x86_64-linux-gnu` and then `stet deploy docker`, which adds a Dockerfile and out/backup. Ship everything in out/, and give it these settings. `stet doc DEPLOY BACKUPS` has the rest.
- HOST=0.0.0.0 serves other machines, and PORT is 8080 by default. HOSTS lists the names that people call it by, separated by commas, such as notes.example.com or a router's nas.lan or nas.fritz.box. The server refuses any other, apart from an address or a local name such as localhost.
- STET_BEHIND_PROXY=https says that a proxy in front of it handles TLS. With no proxy, as on a local network, set it to `none`. Passwords and cookies then travel unencrypted.
- DATA is the folder that it saves in, which has to be on a disk that lasts. After the first start, set DATA_THERE=1, so that it won't start empty if that disk is missing. Back it up with `out/backup --from FOLDER --to NEW_FOLDER`, and never with cp.
- TZ is the company's time zone, such as America/Chicago, and decides when a day and a month end. Without it the machine's own is used, which in a container is often UTC.
- ADMIN_EMAIL and ADMIN_PASSWORD add an admin. Use an address that's yours, since its mail can reset the password. If no admin can sign in, a new address adds another.
- SMTP is the mail relay's HOST:PORT, and SMTP_LOGIN is user:password@HOST if it needs a login. MAIL_FROM is the sender's address, and SITE_URL is where a mail's links lead.
