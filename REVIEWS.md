# Reviews

## 2027-01-09, after late reports
The cases start at 9 AM with Head (mile 0, 10 shares), Middle (mile 3, 20 shares) and Tail (mile 9, 10 shares), a supply of 100 acre-feet, turns of 0.5 a share, and 12.1 cfs.

### What I tried
- On the built server: a stranger's calls, 12 closings and then 27 openings at once, a repeated report, and a kill and restart. One report won each race, nothing was lost, and the books matched the log.
- In scenes: late reports that meet a reading, a cut, a new season, a restart, lost replies and no signal; odd text for the minutes; double presses; Back and a hidden tab; a correction that's undone, and one in the hour that repeats in November; the largest supply and flow; joining after an invitation; and the sample played to its end with every report 25 minutes late.
- In Chromium: random presses on the rider's four main screens, and the board on a phone.

I found one bug, in what a page says. I found none in the books, or in who may do what.

### Bug: a farm's page explains a running turn by a length that the turn doesn't have
"See how the turn is worked out" leads to this page, where SPEC.md says that a grower can see why her turn runs longer. Its explanation should come to the length of the turn that's due at the top of the same page, or say that it's about some other turn.
- Tail opens at 9 AM, and the rider posts 6 cfs at 3 PM. The turn takes 9h 12m, and Tail's page rightly says "Due to close at 6:12 PM". Below that it says "Why the turn takes 15h 18m", with parts that add up to that.
- Tail opens at 9 AM, and at 10 AM the rider changes the farm's distance to 1 mile. The turn is still measured at 9 miles, so it takes 9h 6m and 18% seeps away. The page says "Due to close at 6:06 PM", and then "Why the turn takes 5h 27m", with 20m of travel and 2.0% of seepage. If she closes after 5h 27m, she's credited 2.01 acre-feet, and not the 5.00 that it gives.

### For the owner to decide
These look deliberate, but each could hurt a grower. I saw each one happen.
1. **A cut can take water from a turn that hasn't been reported yet.** Tail runs from 9 AM to 12:45 PM, and Head opens then. At 1:45 PM the rider cuts the supply to 4, and then Head reports that it opened 60 minutes ago. The report is taken with no warning, and credits 0.25 for an hour in which 1.00 ran. Had she reported on the spot, the cut would have been refused. Raising the supply and correcting the turn still leaves 0.25. NOTES.md doesn't mention this, and its rule 7 says that a cut leaves past deliveries untouched. Should that report be refused, or the rider told?
2. **A grower can hold the water all day and be charged nothing.** Head opens, waits an hour, reports that it closed 60 minutes ago, and opens again. After 30 hours it has had 0.00 and is still called. The log has 30 turns of "0m", each "As reported", and only each turn's own page says that it was late. Should the log show late reports?
3. **Forgetting the minutes can't be undone by the grower.** Head opens with 0 by mistake, closes at once, and tries again with 30. That's refused, because of her own turn of no length, until the rider strikes it out.
4. **The warning about closing early counts readings from after the gate closed.** Head shuts at 1:50 PM, 10 minutes early. The rider posts 0.5 cfs at 1:51, and she reports at 2:10. She's told "At 1:50 PM, this turn had 3h 39m still to run". The other way round, if she shuts over three hours early and he then posts 0 cfs, she gets no warning.
5. **Time spent at that warning moves the closing.** If she confirms it 10 minutes later, the log says 2:00 PM, though the warning said 1:50 PM. The ticket does count from when the report arrives.
6. **A late opening can reach back into the season before.** A season's supply runs out at 11 AM, and the rider starts another at 1 PM. Head at once reports that it opened 60 minutes ago, and is credited 1.00 for an hour in which there was no supply. After a raise in the supply, the same report is refused.
7. **NOTES.md's two open questions still stand.** Head opens at 10:30 AM and the flow stops at 11, so her report at 11:10 is refused. With the server's clock set back 30 minutes, a report at 9:30 AM opens a turn at 10 AM.

## 2027-01-09, a second look
The code is as it was for the review above, and the cases start in the same way.

### What I tried
- On the built server: opening data that the first release saved, and data from before gates could catch, and a season of 8,640 turns on 40 farms. The books and the farms' totals were the same after an upgrade, and each call that I timed took under 0.1 seconds. The first start after an upgrade took 13 seconds with that log.
- Accounts: two riders who remove each other at once, a rider who demotes himself, inviting an address that's taken, a disabled invitation, a restart once the first rider has gone, and a half-typed question on a shared device.
- The rider's forms: left open while a season starts or a farm is removed, canceled, and sent with a lost reply. Also commas in numbers, three languages, three time zones, the hour that's skipped in March, and the longest names on a phone.
- The end of a season: the plan for some 200 supplies, with and without catching, and the sample played out on time. Also a visitor's board through a 10-minute outage.

I found two bugs. Neither lets anyone see or change what isn't theirs, and the books add up in both.

### Bug: a missed turn that's meant for one season is charged to the next
Tail runs from 9 AM to 10 PM on March 1. At 4 AM the rider opens Summer's log (/turns?season=1), presses "Add a missed turn", and types in Middle, from 10 PM to 3 AM. Another rider then starts Fall, with a supply of 100. The first presses "Add it to the log", while the page behind the form still shows Summer's log.
- It should be refused, and say that a new season has started, as a change to the supply or the turn size does. He meant it for Summer. NOTES.md lets a turn date from before its season started, but that's for a rider who chooses to put it there.
- It's saved in Fall with no warning, and the turn's page that opens doesn't name a season. Fall starts with 3.76 delivered, 1.24 lost and 95.00 unshared, and Middle goes to the back of the line. Summer's log still has one turn. The same happens from /turns.

### Bug: a called farm's page explains a much shorter turn than it gets
Add a fourth farm, Far (mile 8, 10 shares), and start with a supply of 5 and gates that catch. All four are level, and so all are called.
- Middle's page should explain the turn that it gets if it opens now, which is 2.00 acre-feet in 3h 8m. Its grower decides by that page, and the button to open is on it.
- It says "Why the turn takes 1h 20m" and "A turn of 0.31 ac-ft". He presses "Open the gate" in the same minute, and it changes to 3h 8m and 2.00. I saw this only where farms are level and very little water is left.

### For the owner to decide
I saw each of these happen.
1. **The remedy for a turn that ran dry shorts the tail.** The rider types a supply of 10 for 100, and Tail really runs for 15 hours. It's credited 8.20, and should have 9.84. He raises the supply and does as NOTES.md says: he shortens the turn to 10 hours and adds one of 5. Tail falls to 7.38, since it loses the travel time twice. Striking the turn out and adding all 15 hours gives 9.84. Should NOTES.md say that instead?
2. **A season can end with long turns that bring nothing.** With a supply of 29 and every turn on time, the board calls Tail for "A turn of 0.00 ac-ft" that takes 3h 1m. It draws 3.02, a tenth of the supply, and delivers 0.01. In the sample, seven of the last turns draw 6.10 and deliver 0.12. Should a turn that small be passed over?
3. **A deeper cut can lengthen the running turn.** Head opens, and 10 minutes later the rider cuts the supply to 5, so the turn takes 14 minutes. He cuts it again to 4, and it takes 60.
4. **A grower is told to hurry when she can't open.** Gates catch, Tail closes after 13 hours, and the rider posts 0 cfs. Middle's card says "1.00 ac-ft left in the ditch could still reach this gate. Open soon to catch it." It also says that the ditch is dry, and has no button to open. Should a gate be able to open just to catch?
5. **A new season hides unanswered questions, without saying so.** Tail's grower asks about a turn, and the rider starts a season. The dialog doesn't mention her question, and then neither of them can see it.
6. **The sample can't be cleared away.** A rider who tries it and then starts his own season can't add a turn from the day before. He's told "That time belongs to an earlier season", because of the sample's made-up turns.
7. **Renaming a farm renames it in the seasons that have ended,** though rule 10 says that those stay as they were. If a farm is sold, its old turns show the new owner's farm name.
