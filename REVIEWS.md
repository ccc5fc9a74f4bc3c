# Reviews

## January 8, 2027, at d432dd8

This found one bug, which needs a narrow race. All figures are for a machine at 100 a day, 350 a week and 1,000 a month, on January 8, 2027.

### What was tried
- **The built server, against a separate model** that prices by brute force: 5,000 random takings, corrections, deletions, dated changes of rates and closes by an admin, with and without reasons, and a `kill -9` in each of the 25 runs. 548 takings carried on a stay. Every acceptance, refusal, closed charge and running total agreed, and no closed figure changed.
- **Size:** 500 machines, 40 jobs and 45,000 stays. The main screens' queries and a close each took under 0.2 s, and a restart 0.6 s. Of 12 callers who took one machine at once, one got it.
- **The form for taking a machine:** a double press, a lost reply, a repeated request, a power loss, an outage, a reload, signing in again, midnight, and releasing and taking back twice running. Also the other dialogs, left open while a stay was carried on or the rates changed.
- **Strangers:** a visitor, another job's cursor for the log, and an accountant who invites an admin's or a foreman's address.
- **Odd input:** years 1, 9999 and 20271, rates such as 1,200 and 1.200, jobs 12 and 0012, and quotes, line breaks and formulas in the download.

### Bugs

**1. The form says that a stay is carried on, but a second stay is saved, and the foreman isn't told.**
- Input: School has December 28 to 31, and December is open. Its foreman enters January 1 to 3. The form says "This carries on the stay that began on Dec 28, 2026", and they press Take it. The request takes 5 seconds to arrive, and the accountant closes December meanwhile. In a scene, that's `tab.set_network(:late_request(5s), only: "take_machine")`, the click, and then `close_month(co.cleo, dec(1))`. It also happens if the page is offline during the close, and they press before it reconnects.
- Right answer: what's saved is what the form said, or else the foreman is told that it isn't. The taking has to be accepted, but NOTES.md says that when a closed month makes it a new stay, "the form says why". That's how the foreman knows to ask the accountant.
- What it did: the dialog closed with the usual "GEN-01 is charged to School." School has two stays, at 350 and 300, where the form described one at 350. Nothing says so.
- The same goes if the earlier stay is corrected meanwhile. School had December 1 to 4, and the rates doubled from December 3. The form offered to carry that on for December 5 to 8, at 100 a day. The accountant corrected its last day to December 3 while the request was on its way, and a new stay was saved at 200 a day.

### For the owner to decide
README.md or NOTES.md names each of these gaps, so they aren't counted as bugs. Each was tried.
1. **A foreman can't carry on a stay across a close.** School has November 25 to 30, and November is closed. Taking the machine for December 1 costs 100 more, where one stay would cost nothing more. The form says why, and the accountant can join them by deleting the second and recording it again with a reason. This is the open question in NOTES.md.
2. **A closed month's download can change,** under the same file name, though its amounts don't. After job 2701, School, became 2801, Depot, closed November's download had the new number and name. Carrying on a stay of November 25 to December 4, with no last day, blanked its last day there. So the file may no longer match what was posted to the accounts.
3. **A late change of rates may leave no record of who made it or why.** With November closed, the rates were doubled from November 4, with a reason. No stay began on that day or later, so no log has it, though it prices any stay that's recorded from then on.
4. **A clock that's put back into a closed month gives wrong totals, and can break the list of months.** School has had the machine since November 3, and November and December are closed. With the clock at December 19, the stay has 47 days and charges of 2,300, where 47 days cost 2,000. At November 24, the list of months panics. This would follow closing months while the clock was wrongly ahead, since they can't be reopened.
5. **A stay from before rates had dates changes price if it's entered again.** In src/undated_store, a foreman deleted December 1 to 2 and recorded the same days, and 200 became 400.
6. **A job number such as MAR12 has no ' before it in the download,** so Excel may read it as a date. Excel itself wasn't tried.

## January 8, 2027, at d1c2f38

A second look at the same code, where the first didn't go. It found one small bug, in a form's wording, and no wrong amount. The bug above is still open. The rates and the date are as above.

### What was tried
- **The built app in Chromium,** with real keys and clicks: half-typed dates, Escape, Back and reloads in the dialogs, two accountants in one machine's or job's form, a phone's width, six locales, distant time zones and odd addresses.
- **A large month in the browser:** 500 machines and 3,283 lines. Each of six main screens drew within 2 s. The download matched the statement to the cent, and a printout had every line.
- **Accounts:** accepting, resending, disabling and withdrawing invitations at each rank, changing a password, and ADMIN_EMAIL set to a member's address. Also two admins who demote each other at once, 150 times, and someone who is disabled, demoted or taken off a job while their screen is open.
- **Two foremen, an accountant and an admin at once:** about 11,700 random requests, of which 3,000 were accepted, among them retiring, finishing and 47 closes. There was a `kill -9` after each of the 12 runs. The list of months, the statements and the jobs' lists agreed with each other and with a brute-force price. Replaying each job's log gave just its stays.
- **The data folder:** a second server on it, a link to it, and a log that's cut short, damaged or missing. The server ran with all its data, refused to start, or warned of what it dropped.
- **Not tried:** `stet deploy docker` and out/backup, which need tools that this copy of Stet lacks, and a real mail relay.

### Bugs

**1. The form for taking a machine says that the stay starts tomorrow, when an earlier first day has been entered.**
- Input: Bridge has the machine for January 7 to 8, so it released it today. School's foreman chooses that machine, and enters a missed stay of December 1 to 4.
- Right answer: the form doesn't say that this stay starts tomorrow, since it starts on December 1.
- What it did: it still warned "Today is charged to Bridge, so your stay starts tomorrow." Take it then saved December 1 to 4, at 350. The charge is right, but the foreman is told that the dates they entered won't be used.

### For the owner to decide
Each was tried. NOTES.md gives the rules behind the first two.
1. **The limit of 366 days misses the likeliest mistyped year,** which is today's or yesterday's date with last year's number.
   - With no month closed, a foreman's taking from January 8, 2026 was saved with no question, at 13,200 so far. The list of machines shows it as "From Jan 8", with no year, so it reads as today's.
   - The same slip in a change of rates repriced a December stay from 350 to 700, and dropped the rates that were dated December 20 from the machine's list.
   - Once a month is closed, the rules for late corrections stand in the way of both.
2. **A new machine's mistyped rates outlive the obvious fix.** A machine was added at 3,500 a week and 10,000 a month, and put right at once with the date left blank. The list then showed 350 and 1,000, but a stay recorded from January 2 cost 700, where a week is 350. The taking form did show the wrong rates. Entering an earlier day with the fix avoids it.
3. **A long statement can't be searched.** It has no search field, and the browser's Find only sees the lines in view. With 60 lines it found a job and a tag, and with 90 it found neither. Scrolling, printing and the download have them all.
4. **A disabled foreman is still named as the person to ask for a machine,** with no mark, until they're taken off the job.
5. **A job's form can be refused for a foreman that it doesn't show.** An invited foreman was picked, and their invitation was withdrawn before Save. The name left the form, but each Save got "One of those foremen no longer has an account."
