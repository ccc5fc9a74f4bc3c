# Charge It to the Job

A contractor's log of its own machines on building sites. Each stay is charged to its job at the cheapest mix of daily, weekly and monthly (28-day) rates, as they stood on its first day.

- **Foremen** take and release machines, and see how many more days are paid for and what another week would add. A calendar shows which job has had each machine, and each job has a log of who recorded what.
- **The accountant** sets the rates and the day from which they hold, checks each month's statement, closes it, and downloads it as a spreadsheet.

[NOTES.md](NOTES.md) has the rules.

## Starting it

    ADMIN_EMAIL=you@example.com ADMIN_PASSWORD='a long password' stet run --watch

Sign in at http://127.0.0.1:8081, and the first screen says what to set up. Everyone else is invited, and `stet run` prints the mail that it would send. An admin can do all that an accountant can, and can demote or disable another admin. That command and `stet test` need Node 22.15 or later.

## Data from before rates had dates

In such data, a machine's present rates count as its first, since its earlier ones weren't saved. A saved stay keeps the rates that it has until its first day is corrected or a change of rates covers it. So it may cost more or less than it would if it were deleted and recorded again, which a foreman can do while its first month is open. To bring a machine's open stays into line, enter its rates again with the days from which they held, oldest first.

Once rates have been changed, a release from before they had dates won't start on the data.

## What's proved

**Prices,** for all rates and every length of stay (share/pricing_proofs.stet, share/period.stet and share/outlook.stet):
- Each calendar day of a stay is counted once, including the first and the last.
- The chosen mix covers the stay, and no mix that covers it costs less.
- Releasing a machine sooner never costs more.
- The days that are called paid for are exactly those that add nothing to the price.
- Another week, and each of its days, is quoted at just what it would add. That's never a refund, and never more than the weekly or daily rate.

**Every change that the server can save** (src/rules.stet, with src/specs.stet and src/change_specs.stet). These are also checked before each save:
- No two stays of a machine share a day.
- A stay's charges add up to the cheapest price for its days in closed months.
- A stay has one charge for each closed month that it has days in, and no others. Each is the price at the end of that month, less the price at the end of the one before.
- No move in a closed month is added, changed or deleted, and on each closed day a stay keeps its job, machine and rates. No charge or log entry is changed or removed, no machine or job is removed, and no month is reopened.
- Only an accountant or an admin changes machines, rates or jobs, or closes a month. A foreman changes only their own jobs' stays, and none while its job is finished or its machine retired.
- Every stay has the rates that its machine has for its first day. The exception is one that an earlier release saved with other rates, while it keeps those and its first day. A foreman only changes a stay's rates by changing its first day.

It's also proved that months are closed whole and in order, and that the first close skips no month that has a stay.

**Changing a machine** (src/machines.stet, with src/change_specs.stet):
- New rates hold from the day that was entered, or else today, and that day is never a closed one. Earlier days keep their rates. Just that machine's stays that begin on that day or later move to the new ones.
- If the rates are left alone and no day is entered, no stay and no day's rates change.

**Statements** (src/months.stet and src/stay.stet, with src/month_specs.stet and src/stay_specs.stet):
- A statement has one line for each stay with days in its month, and no others. Each line has its stay's job and machine, and the figures that its days and rates give. An open month stops at today. A job's total is the sum of its lines.
- A month is only closed after its last day. The close saves just the charges on its statement at that moment, and the month's stays, moves, charges and totals are the ones that the accountant saw.
- A closed statement keeps its stays, their jobs and their figures, whatever is done later. Names and last days are shown as they're now known.

**Where the proofs stop:**
- They take Stet's store, sign-in and dates on trust, and don't cover finding today's date in the company's time zone.
- They say nothing of a call that's refused or panics, so they don't show that a valid one is accepted.
- They end at the server's replies and the functions in share/. What a screen passes to those, and then draws, is only tested.
- They start from an empty store. If another release saved the data, a start checks that no day is shared, that charges add up, and that each is in its own month. It can't tell whether that release changed a closed month, and doesn't compare a stay's rates with its machine's.

## What's only checked or tested

Two rules are checked before each save, and not proved: that no stay is still going on a retired machine or a finished job, and that only an accountant sets someone else's name.

src/seasons.tests plays months of random takings, releases, corrections, deletions, dated changes of rates, closes and crashes on the real server, with two machines and two jobs. After each step it compares the server with the wall calendar in src/wall.tests. That tests that a valid move, change of rates or close is accepted, that a move is saved as it was asked for, that a machine's first rates hold for earlier days, that rates can't begin after today, the log, retiring and finishing, the list of months, a job's list of stays, and the calendar.

Examples test the 366-day limit, time zones, people who act at the same time, and everything on the screens and in the spreadsheet. That includes a dialog that's left open while things change, jobs and people who share a name, and reaching each tooltip by keyboard. src/undated.tests opens a small store that was saved before rates had dates, and reads back its statements.

Who can see what is tested in src/access.tests, which includes that no reply or refusal to a foreman changes when one of another job's stays from before rates had dates is repriced. Only the two functions that fetch whole stays for a foreman are proved to give just their own jobs'. Rates and dates are open to every foreman, so one could work out what another job pays, to the cent for any later stay.

## The code

Start with share/pricing.stet and src/stay.stet, which work out the charges. src/state.stet has the saved data, src/changes.stet the ways that stays change, and src/access.stet who may see them. The files named for specs and proofs are never run. The other files in src/ are what the screens in site/src/ call. Run `stet accept` after changing a saved type. Amounts are shown in the currency that share/rates.stet names.

The page uses Stet's look, data tables, dialogs, menus, tabs, toasts, tooltips and combobox. The calendar isn't an extra/data_table, since its bars span columns, and a machine's dated rates are a plain list, since there's nothing to sort or search. The machine picker has the combobox's list under a search field of its own, since the page warns of unsaved typing when a whole `Combobox` is removed.

## Putting it online
Stet's pages are experimental, and `stet doc KNOWN.pages` lists their known bugs.

For a hosting service, run `stet release --verify --target x86_64-linux-gnu` and then `stet deploy docker`, which adds a Dockerfile and out/backup. Ship everything in out/, and give it these settings. `stet doc DEPLOY BACKUPS` has the rest.
- HOST=0.0.0.0 serves other machines, and PORT is 8080 by default. HOSTS lists the names that people call it by, separated by commas, such as notes.example.com or a router's nas.lan or nas.fritz.box. The server refuses any other, apart from an address or a local name such as localhost.
- STET_BEHIND_PROXY=https says that a proxy in front of it handles TLS. With no proxy, as on a local network, set it to `none`. Passwords and cookies then travel unencrypted.
- DATA is the folder that it saves in, which has to be on a disk that lasts. After the first start, set DATA_THERE=1, so that it won't start empty if that disk is missing. Back it up with `out/backup --from FOLDER --to NEW_FOLDER`, and never with cp.
- TZ is the company's time zone, such as America/Chicago, and decides when a day and a month end. Without it the machine's own is used, which in a container is often UTC.
- ADMIN_EMAIL and ADMIN_PASSWORD add an admin. Use an address that's yours, since its mail can reset the password. If no admin can sign in, a new address adds another.
- SMTP is the mail relay's HOST:PORT, and SMTP_LOGIN is user:password@HOST if it needs a login. MAIL_FROM is the sender's address, and SITE_URL is where a mail's links lead.
