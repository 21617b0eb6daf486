# Reviews

## 2027-01-09, after late reports
The cases start at 9 AM with Head (mile 0, 10 shares), Middle (mile 3, 20 shares) and Tail (mile 9, 10 shares), a supply of 100 acre-feet, turns of 0.5 a share, and 12.1 cfs.

### What I tried
- On the built server: a stranger's calls, 12 closings and then 27 openings at once, a repeated report, and a kill and restart. One report won each race, nothing was lost, and the books matched the log.
- In scenes: late reports that meet a reading, a cut, a new season, a restart, lost replies and no signal; odd text for the minutes; double presses; Back and a hidden tab; a correction that's undone, and one in the hour that repeats in November; the largest supply and flow; joining after an invitation; and the sample played to its end with every report 25 minutes late.
- In Chromium: random presses on the rider's four main screens, and the board on a phone.

I found one bug, in what a page says. I found none in the books, or in who may do what.

### Bug: a farm's page explains a running turn by a length that the turn doesn't have
"See how the turn is worked out" leads to this page, where SPEC.md says that a grower can see why her turn runs longer. Its explanation should come to the length of the turn that's due at the top of the same page, or say that it's about some other turn.
- Tail opens at 9 AM, and the rider posts 6 cfs at 3 PM. The turn takes 9h 12m, and Tail's page rightly says "Due to close at 6:12 PM". Below that it says "Why the turn takes 15h 18m", with parts that add up to that.
- Tail opens at 9 AM, and at 10 AM the rider changes the farm's distance to 1 mile. The turn is still measured at 9 miles, so it takes 9h 6m and 18% seeps away. The page says "Due to close at 6:06 PM", and then "Why the turn takes 5h 27m", with 20m of travel and 2.0% of seepage. If she closes after 5h 27m, she's credited 2.01 acre-feet, and not the 5.00 that it gives.

### For the owner to decide
These look deliberate, but each could hurt a grower. I saw each one happen.
1. **A cut can take water from a turn that hasn't been reported yet.** Tail runs from 9 AM to 12:45 PM, and Head opens then. At 1:45 PM the rider cuts the supply to 4, and then Head reports that it opened 60 minutes ago. The report is taken with no warning, and credits 0.25 for an hour in which 1.00 ran. Had she reported on the spot, the cut would have been refused. Raising the supply and correcting the turn still leaves 0.25. NOTES.md doesn't mention this, and its rule 7 says that a cut leaves past deliveries untouched. Should that report be refused, or the rider told?
2. **A grower can hold the water all day and be charged nothing.** Head opens, waits an hour, reports that it closed 60 minutes ago, and opens again. After 30 hours it has had 0.00 and is still called. The log has 30 turns of "0m", each "As reported", and only each turn's own page says that it was late. Should the log show late reports?
3. **Forgetting the minutes can't be undone by the grower.** Head opens with 0 by mistake, closes at once, and tries again with 30. That's refused, because of her own turn of no length, until the rider strikes it out.
4. **The warning about closing early counts readings from after the gate closed.** Head shuts at 1:50 PM, 10 minutes early. The rider posts 0.5 cfs at 1:51, and she reports at 2:10. She's told "At 1:50 PM, this turn had 3h 39m still to run". The other way round, if she shuts over three hours early and he then posts 0 cfs, she gets no warning.
5. **Time spent at that warning moves the closing.** If she confirms it 10 minutes later, the log says 2:00 PM, though the warning said 1:50 PM. The ticket does count from when the report arrives.
6. **A late opening can reach back into the season before.** A season's supply runs out at 11 AM, and the rider starts another at 1 PM. Head at once reports that it opened 60 minutes ago, and is credited 1.00 for an hour in which there was no supply. After a raise in the supply, the same report is refused.
7. **NOTES.md's two open questions still stand.** Head opens at 10:30 AM and the flow stops at 11, so her report at 11:10 is refused. With the server's clock set back 30 minutes, a report at 9:30 AM opens a turn at 10 AM.
