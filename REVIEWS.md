# Reviews

## January 8, 2027, at d432dd8

This found one bug, which needs a narrow race. All figures are for a machine at 100 a day, 350 a week and 1,000 a month, on January 8, 2027.

### What was tried
- **The built server, against a separate model** that prices by brute force: 5,000 random takings, corrections, deletions, dated changes of rates and closes by an admin, with and without reasons, and a `kill -9` in each of the 25 runs. 548 takings carried on a stay. Every acceptance, refusal, closed charge and running total agreed, and no closed figure changed.
- **Size:** 500 machines, 40 jobs and 45,000 stays. The main screens' queries and a close each took under 0.2 s, and a restart 0.6 s. Of 12 callers who took one machine at once, one got it.
- **The form for taking a machine:** a double press, a lost reply, a repeated request, a power loss, an outage, a reload, signing in again, midnight, and releasing and taking back twice running. Also the other dialogs, left open while a stay was carried on or the rates changed.
- **Strangers:** a visitor, another job's cursor for the log, and an accountant who invites an admin's or a foreman's address.
- **Odd input:** years 1, 9999 and 20271, rates such as 1,200 and 1.200, jobs 12 and 0012, and quotes, line breaks and formulas in the download.

### Bugs

**1. The form says that a stay is carried on, but a second stay is saved, and the foreman isn't told.**
- Input: School has December 28 to 31, and December is open. Its foreman enters January 1 to 3. The form says "This carries on the stay that began on Dec 28, 2026", and they press Take it. The request takes 5 seconds to arrive, and the accountant closes December meanwhile. In a scene, that's `tab.set_network(:late_request(5s), only: "take_machine")`, the click, and then `close_month(co.cleo, dec(1))`. It also happens if the page is offline during the close, and they press before it reconnects.
- Right answer: what's saved is what the form said, or else the foreman is told that it isn't. The taking has to be accepted, but NOTES.md says that when a closed month makes it a new stay, "the form says why". That's how the foreman knows to ask the accountant.
- What it did: the dialog closed with the usual "GEN-01 is charged to School." School has two stays, at 350 and 300, where the form described one at 350. Nothing says so.
- The same goes if the earlier stay is corrected meanwhile. School had December 1 to 4, and the rates doubled from December 3. The form offered to carry that on for December 5 to 8, at 100 a day. The accountant corrected its last day to December 3 while the request was on its way, and a new stay was saved at 200 a day.

### For the owner to decide
README.md or NOTES.md names each of these gaps, so they aren't counted as bugs. Each was tried.
1. **A foreman can't carry on a stay across a close.** School has November 25 to 30, and November is closed. Taking the machine for December 1 costs 100 more, where one stay would cost nothing more. The form says why, and the accountant can join them by deleting the second and recording it again with a reason. This is the open question in NOTES.md.
2. **A closed month's download can change,** under the same file name, though its amounts don't. After job 2701, School, became 2801, Depot, closed November's download had the new number and name. Carrying on a stay of November 25 to December 4, with no last day, blanked its last day there. So the file may no longer match what was posted to the accounts.
3. **A late change of rates may leave no record of who made it or why.** With November closed, the rates were doubled from November 4, with a reason. No stay began on that day or later, so no log has it, though it prices any stay that's recorded from then on.
4. **A clock that's put back into a closed month gives wrong totals, and can break the list of months.** School has had the machine since November 3, and November and December are closed. With the clock at December 19, the stay has 47 days and charges of 2,300, where 47 days cost 2,000. At November 24, the list of months panics. This would follow closing months while the clock was wrongly ahead, since they can't be reopened.
5. **A stay from before rates had dates changes price if it's entered again.** In src/undated_store, a foreman deleted December 1 to 2 and recorded the same days, and 200 became 400.
6. **A job number such as MAR12 has no ' before it in the download,** so Excel may read it as a date. Excel itself wasn't tried.
