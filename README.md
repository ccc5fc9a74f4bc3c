# Charge It to the Job

A contractor's log of its own machines on building sites. Each stay is charged to its job at the cheapest mix of daily, weekly and monthly (28-day) rates.

- **Foremen** take and release machines, and see how many more days are paid for and what another week would add. A calendar shows which job has had each machine, and each job has a log of who recorded what.
- **The accountant** sets the rates, checks each month's statement, closes it, and downloads it as a spreadsheet.

[NOTES.md](NOTES.md) has the rules, and the questions that the brief left open.

## Starting it

    ADMIN_EMAIL=you@example.com ADMIN_PASSWORD='a long password' stet run --watch

Sign in at http://127.0.0.1:8081, and the first screen says what to set up. Everyone else is invited, and `stet run` prints the mail that it would send. An admin can do all that an accountant can, and can demote or disable another admin. That command and `stet test` need Node 22.15 or later.

## What's proved

For all rates and every length of stay (share/pricing_proofs.stet and share/outlook.stet):
- The chosen mix covers the stay, and no mix that covers it costs less.
- Releasing a machine sooner never costs more.
- The days that are called paid for are exactly those that add nothing to the price.

For every change that the server can save (src/rules.stet and src/specs.stet). These are also checked before each save.
- No two stays of a machine share a day.
- A stay's charges add up to the cheapest price for its days in closed months. Counting those days is only tested.
- No move in a closed month is added, changed or deleted. No charge or log entry is changed, and no month is reopened.
- Only an accountant or an admin changes machines, rates or jobs, or closes a month. A foreman changes only their own jobs' stays.

The proofs take Stet's store and sign-in on trust.

## What's only tested

That a valid move is accepted, and logged; that months close in order, and only after they've ended; the limits on dates; retiring a machine and finishing a job; the figures for open months; who can see what; and everything on the screens and in the spreadsheet. Rates and dates are open to every foreman, so one could work out roughly what another job pays.

## The code

Start with share/pricing.stet and src/stay.stet, which work out the charges. src/state.stet has the saved data, src/changes.stet the ways that stays change, and src/access.stet who may see them. The other files in src/ are what the screens in site/src/ call. Run `stet accept` after changing a saved type. Amounts are shown in the currency that share/rates.stet names.

The page uses Stet's look, data tables, dialogs, menus, tabs, toasts, tooltips and combobox. The calendar isn't an extra/data_table, since its bars span columns. The machine picker has the combobox's list under a search field of its own, since the page warns of unsaved typing when a whole `Combobox` is removed.

## Putting it online
Stet's pages are experimental, and `stet doc KNOWN.pages` lists their known bugs.

For a hosting service, run `stet release --verify --target x86_64-linux-gnu` and then `stet deploy docker`, which adds a Dockerfile and out/backup. Ship everything in out/, and give it these settings. `stet doc DEPLOY BACKUPS` has the rest.
- HOST=0.0.0.0 serves other machines, and PORT is 8080 by default. HOSTS lists the names that people call it by, separated by commas, such as notes.example.com or a router's nas.lan or nas.fritz.box. The server refuses any other, apart from an address or a local name such as localhost.
- STET_BEHIND_PROXY=https says that a proxy in front of it handles TLS. With no proxy, as on a local network, set it to `none`. Passwords and cookies then travel unencrypted.
- DATA is the folder that it saves in, which has to be on a disk that lasts. After the first start, set DATA_THERE=1, so that it won't start empty if that disk is missing. Back it up with `out/backup --from FOLDER --to NEW_FOLDER`, and never with cp.
- TZ is the company's time zone, such as America/Chicago, and decides when a day and a month end. Without it the machine's own is used, which in a container is often UTC.
- ADMIN_EMAIL and ADMIN_PASSWORD add an admin. Use an address that's yours, since its mail can reset the password. If no admin can sign in, a new address adds another.
- SMTP is the mail relay's HOST:PORT, and SMTP_LOGIN is user:password@HOST if it needs a login. MAIL_FROM is the sender's address, and SITE_URL is where a mail's links lead.
