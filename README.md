# Charge It to the Job

This is a web app for a contractor that bills its own jobs for the generators, compactors and other machines that they keep on site. The days for which a job has a machine are a *stay*. Each stay is charged at the cheapest mix of daily, weekly and monthly (28-day) rates, as they stood on its first day.

- **Foremen** take and release machines. They see how many more days are already paid for, what another week would add, and which job has had each machine.
- **The accountant** sets the rates, checks each month's statement, closes it, and downloads it as a spreadsheet. They can also put right a mistake in a closed month, with a reason. That's a *late correction*, and the first open month takes the difference.

[NOTES.md](NOTES.md) has the detailed rules.

## Try it

You need Stet, and Node 22.15 or later. In a fresh copy of this folder, start the server:

    ADMIN_EMAIL=you@example.com ADMIN_PASSWORD='a long password' stet run --watch

1. Open http://127.0.0.1:8081, and sign in with that address and password. You're an admin, who can do all that an accountant or a foreman can.
2. Under **Machines**, press **Add a machine**. Enter the tag GEN-01, the name Generator, and rates of 100 a day, 350 a week and 1000 a month. Press **Add**.
3. Under **Jobs**, press **Add a job**. Enter the number 2701 and the name School, and press **Add**.
4. Under **On site**, press **Take a machine**, and choose GEN-01. Record a stay of four days, made of the last three days of last month and the first of this month. In January, for instance, the first day is December 29 and the last is January 1. Press **Take it**.
5. Press **School** to see the stay. It costs **$350**, since one week is cheaper than four days at $100.
6. Under **Months**, open last month. Its statement charges **$300**, for three days. Press **Close the month**, and then **Close it**.
7. Go back to **Months**. Last month is closed at $300, and this month charges **$50**, which is the stay's $350 less the $300 that has been charged.

In daily use, a foreman leaves the last day blank, and presses **Release** when the machine goes. Nobody can create their own account, so invite people under **People**, in the menu that your name opens. `stet run` prints the mail that it would send.

A closed month can't be reopened. To start again, stop the server and delete the folder data/.

## Limits to know about

**Mistyped rates.** A machine's first rates hold for all days before its first change. So to fix them, enter a day no later than the machine's first use. The app insists on a day only while the machine has just its first rates, and no stay but deleted ones. For any other machine a blank day means today, and the mistake remains in force for earlier days.

**A wrong clock.** While the server's clock shows a day in a closed month, the first open day counts as today, on every screen and for every limit. So charges stop at that day, and its month can't be closed, until the clock is put right or catches up. A jump of over 30 days signs everyone out.

**Older data.** Data from earlier releases opens with the same statements. Take a backup before upgrading, since an earlier release may not start on what this one has saved.
- In data from before rates had dates, a machine's latest rates count as its first, since its earlier ones weren't saved. A saved stay keeps the rates that it has until its first day is corrected or a change of rates covers it. So it may cost more or less than it would if it were deleted and recorded again, which a foreman can do while its first month is open. For the same reason, a late correction of its first day may leave a difference even after it's undone. To bring a machine's stays into line, enter its rates again with the days from which they held, oldest first.
- Taking a machine straight back now carries on the job's stay, but stays that were saved back to back remain apart. To make one of two, delete the later and record its days again. That's also how the accountant joins two that a close kept apart, by giving a reason.

## What's proved

`stet prove --thorough` proves these for every input:
- **Prices.** No mix of days, weeks and months that covers a stay costs less than its price. The days that are called paid for are exactly those that add nothing, and another week is priced at just what it would add.
- **One job at a time.** No two stays of a machine share a day.
- **Charges add up.** A stay's charges and credits, with those of the open months, come to the cheapest price of its days as now recorded, even if the clock is put back.
- **Statements.** An open month's statement has one line for each stay that has days in it or an amount, with the figures that its days and rates give. Months are closed in order and only once they've ended, and a close saves just the charges that the accountant saw.
- **Closed months.** No foreman adds, changes or deletes a taking or a release in one, and its statement keeps its stays, figures and reasons. No charge or log entry is ever changed.
- **Who may change what.** Only an accountant or an admin changes machines, rates or jobs, or closes a month. A foreman changes only their own jobs' stays, and none of a finished job or a retired machine.
- **Rates.** Every stay has its machine's rates for its first day, unless it's deleted or is one of the older stays above. New rates hold from their day, and earlier days keep theirs.
- **Carrying on.** If a job takes a machine back from the day after it released it, the same stay carries on, with its first day and rates. If that release is in a closed month, only an accountant with a reason carries it on. Any other taking starts a new stay.

The proofs take Stet's store, sign-in and dates on trust, and start from an empty store. If another release saved the data, a start checks that no day is shared and that each charge is the price so far less the earlier ones. It can't tell whether that release changed a closed month, and doesn't compare a stay's rates with its machine's.

## What's only tested

`stet test --thorough --scripts` tests the rest, in part by comparing months of random work with a simple wall calendar. These aren't proved:
- Valid requests are accepted, none panics, each limit on dates is applied, and what's saved is what was typed.
- The screens and the download show the right things, and a taking's sender is told if it isn't saved as its form said. Of the screens, only the statement has all its figures proved as the server sends them.
- People see only what they may, and only an admin gives out roles.
- The log has the right entries, and today's date is right for the company's time zone.

Three more rules aren't proved, but are checked before each save. A late correction of a move has its reason in the log, no stay is still going on a retired machine or a finished job, and only an accountant sets someone else's name.

## The code

Start with share/pricing.stet and src/stay.stet, which work out the charges. [AGENTS.md](AGENTS.md) says where the rest is, and where each rule's tests are. Amounts are shown in the currency that share/rates.stet names.

The page uses Stet's look, data tables, dialogs, menus, tabs, toasts, tooltips and combobox. The calendar isn't an extra/data_table, since its bars span columns, and a machine's dated rates are a plain list, since there's nothing to sort or search. The machine picker has the combobox's list under a search field of its own, since the page warns of unsaved typing when a whole `Combobox` is removed.

## Putting it online

Stet's pages are experimental, and `stet doc KNOWN.pages` lists their known bugs.

For a hosting service, run `stet release --verify --target x86_64-linux-gnu` and then `stet deploy docker`, which adds a Dockerfile and out/backup. Ship everything in out/, and give it these settings. `stet doc DEPLOY BACKUPS` has the rest.
- HOST=0.0.0.0 serves other machines, and PORT is 8080 by default. HOSTS lists the names that people call it by, separated by commas, such as notes.example.com or a router's nas.lan or nas.fritz.box. The server refuses any other, apart from an address or a local name such as localhost.
- STET_BEHIND_PROXY=https says that a proxy in front of it handles TLS. With no proxy, as on a local network, set it to `none`. Passwords and cookies then travel unencrypted.
- DATA is the folder that it saves in, which has to be on a disk that lasts. After the first start, set DATA_THERE=1, so that it won't start empty if that disk is missing. Back it up with `out/backup --from FOLDER --to NEW_FOLDER`, and never with cp.
- TZ is the company's time zone, such as America/Chicago, and decides when a day and a month end. Without it the machine's own is used, which in a container is often UTC.
- ADMIN_EMAIL and ADMIN_PASSWORD add an admin. Use an address that's yours, since its mail can reset the password. If no admin can sign in, a new address adds another.
- SMTP is the mail relay's HOST:PORT, and SMTP_LOGIN is user:password@HOST if it needs a login. MAIL_FROM is the sender's address, and SITE_URL is where a mail's links lead.
