# Notes

## Open questions
There are none.

## Rules that always hold
Who may do what:

| Who | Sees | Does |
|-|-|-|
| A visitor | The board, and how each farm's turn is worked out | Joins, or signs in |
| A grower | That, the log of turns, and their own questions | Opens and closes their own gate, stands it aside, and asks about its turns |
| A rider | All of it, and people's email addresses | Reports for any gate, posts the flow, sets the supply, corrects turns, and keeps the farms, seasons and accounts |

1. Water delivered, lost and still unshared adds up to the season's supply, and none of the three is
   ever below zero.
2. A farm is credited only with water that reaches its gate.
3. The farm furthest behind is called next, and only a farm that's called can take the turn.
4. Only one farm holds the turn at a time, even when two claim it together. No two turns in the log
   overlap.
5. A grower reports only for their own gate.
6. Only the rider corrects a finished turn. No turn is ever erased, and a correction keeps what the
   turn said before.
7. Changing the supply leaves past deliveries untouched, including what a running turn has had. A cut
   never takes away water that had already run, even in a turn that's reported late.
8. Only the rider posts the flow, sets the supply, and changes the farms. A reading never changes
   water that has already run.
9. A grower's question is seen only by them and the rider.
10. A season that has ended stays as it was.
11. A correction changes a turn's distance only when the rider changes it, and the log keeps the
    distance that it had before.
12. No turn that counts is added or corrected so that it opens before an earlier season's last turn
    closed.
13. A change of supply applies only to the season that it was meant for. A missed turn goes into the
    season that it was meant for, or nowhere.
14. No water is credited twice. A turn catches no more than the turn before it left in the ditch, and
    only what reaches its gate while it's open, also after any correction.
15. Catching changes neither what's unshared nor the earlier turn's credit.
16. A correction changes another turn only in its catch, and that turn's history then says so.
17. Whether a season's gates catch water is fixed when it starts. Without that option, none is caught.
18. No report moves a gate's time back by more than 60 minutes, or forward at all.
19. A turn that was reported late keeps the minute that the report arrived, also after a correction.
20. A running turn's explained length ends at its due time.

Rules 7, 8 and 18 rest on the server's clock, and README.md gives the limits if that's set back.

## Other rules
- The board needs no account, and names farms but not people. The log of turns needs an account,
  which anyone can make.
- The books are kept in whole minutes and cubic feet, and shown in acre-feet. Flow is in cubic feet
  a second (cfs), and 12.1 cfs for an hour is one acre-foot.
- Water takes 20 minutes to travel a mile, and 2% of it seeps away for each mile. Water that's still
  on its way when the gate closes is lost, unless the next turn catches it.
- Everyone bears the losses, by their shares. A farm's fair share is its part of the supply less all
  that the ditch has lost so far, so it shrinks a little with each turn. A season that ends fairly
  has every farm at 100%, at the head and at the tail alike.
- Water that a farm wastes is everyone's loss too. A gate that's closed before its water arrives is
  credited nothing and stays called. The rider's remedy is to take the gate from its grower.
- Water that a farm never takes stays unshared. To hand it to the others, the rider changes the
  farms' shares.
- No farm takes the water out of turn, even through the rider. A farm that isn't ready stands aside,
  or the rider stands it aside, and the call passes on.
- The rider may report for a grower who phones in or leaves a gate open. The log says who reported
  each turn.
- Farms that are exactly level are all called, and the first to open takes the turn. The board lists
  the one furthest down the ditch first.
- A turn is meant to bring the same water for each share. The season's last turns are shortened, so
  that what's left goes round. A cut can shorten the turn that's running, and nothing makes its goal
  larger than it was when it opened.
- A farm's page explains its running turn from its opening to its due time, by the turn's own distance
  and the readings during it. Each other gate is shown as if it had that turn, or as "On hold" if the
  flow stopped too soon for it. A turn that's on hold, or whose goal has been cut to nothing, isn't
  explained.
- A called farm's page explains what it gets by opening now, even if others are level with it.
- Nothing closes a gate by itself, so a turn that runs over is credited in full.
- If the server's clock is set back, the next turn or reading starts where the log ends, and a new
  reading replaces any that are dated after it. A report of 0 minutes is still taken then, and closes
  a turn no sooner than it opened. That can date it forward, which keeps rule 4.
- Once a gate has had 48 of this season's turns in 24 hours, only the rider can open it.
- No gate opens while the flow is zero. A reading holds until the next, even into a new season.
- A farm that has had its whole fair share isn't called.
- A turn stops drawing water when the supply runs out.
  Until that gate is closed, the supply can't be changed and no turn can be corrected. No correction
  gives that turn more than it drew, even if the supply is raised. To mend a turn that ran dry, the
  rider raises the supply, strikes the turn out, and adds it whole.
- The supply can't be cut below what has already left the headgate.
- A change of supply is meant for the season in which the rider began to type it. If another has
  started, it's refused, and his next press makes it in that one. A late change to a season's name or
  turn size is refused too.
- A correction can change a turn's times or its distance, measure it by the rider's own flow, or
  strike it out. It doesn't change the farm. The rider can also add a turn that nobody reported, from
  up to a year before the season started, which takes the farm's distance as it is now. Each needs a
  reason, which everyone with an account can read.
- A missed turn is meant for the season whose log showed when its form was opened. If another has
  started, it's refused at every press, and what was typed stays. To put it in the new season, the
  rider opens the form anew.
- A turn may date from before this season started, once the earlier seasons' last turn had closed.
  Struck turns don't count, in either season. So a turn that was already saved with an earlier date
  can be struck out, or moved to a later one, but not otherwise corrected.
- A grower has one unanswered question about a turn at a time, and an answer can't be changed.
- A new season needs every gate closed, and starts every farm at 0%. The old one stays in the log,
  but can't be corrected, and its questions are no longer shown. A farm that was standing aside
  still is.
- A renamed farm has its new name in ended seasons too.
- A change to a farm's shares counts for the whole season. A farm that has had a turn can't be removed
  until the next. The ditch holds up to 40 farms, each with one grower, who may have several.
- The sample loads only before there are any farms or seasons. Its farms have no growers.
- Times are shown and entered in the device's time zone.
- The board's drawing keeps the gates apart, with the ditch showing between them. They shrink where
  there are many, and then the drawing scrolls. The running gate is brought into its view when the
  board is opened and when a gate opens, and at no other time. The page itself doesn't move.

### Reporting late
- Whoever reports for a gate says how many minutes ago it moved. That's a whole number from 0 to 60,
  counted back from the minute that the report reaches the server, and it starts at 0 each time.
  Anything later is for the rider to correct.
- The turn opens or closes at that minute. Its water, catch and due time follow from its times, by
  the readings that held then. Who is called, the goal and the gate's distance go by how things stand
  when the report arrives.
- A turn can't close before it opened, but may close in the same minute.
- A late opening is refused if it's before the last turn closed, even a turn of no length or of an
  earlier season. Struck turns don't count.
- It's also refused if nothing was flowing at that minute, or if the supply has been raised since and
  would have run out before that. The farm would be credited for minutes in which it had no water.
- It's refused if the gate couldn't open now, as when the flow has stopped since. The rider adds that
  turn.
- It's refused if it's before its season started, though the rider may add such a turn.
- It's refused if, by the time of a cut, it would have drawn more than that cut left, even if the
  supply has been raised again. She's told that the rider has to put it right.
- A refused report says why and changes nothing, and what was typed stays.
- Closing more than 15 minutes early is confirmed first. That's counted from the minute that the gate
  closed to its due time, by the readings that had been posted by that minute. So a turn that was on
  hold then closes without a warning.
- The board's running turn says when a late opening was reported. A finished turn's page says so for
  its opening and its closing, even if it's struck out. The log doesn't mark it as corrected.

### Catching the water that's left in the ditch
These apply in a season that was started with "The next gate catches the water left in the ditch".
The box is unticked at first, the sample has it on, and the desk and the board say when it's on.
- A turn catches only from the turn just before it in the same season, even the same farm's. Struck
  turns and those of no length are passed over.
- The water that's left is what the earlier turn really drew, by the readings or the rider's own flow.
  It moves on at 20 minutes a mile from the minute that it left the headgate. The later turn catches
  what reaches its gate from its opening minute up to, but not including, its closing minute.
- Caught water is credited as it arrives. It's added to the turn's own arrivals, and then seepage is
  taken off for the gate's whole distance. What's credited moves from lost to delivered, and no limit
  on what a turn may draw counts it.
- The catch doesn't change a turn's goal. The turn is due at the first minute by which that has
  reached the gate, which can be before its own water has. The coming turns count the catch, and so
  does the explanation of a turn's length, where each other gate is shown as if it had that turn. The
  time that it saves is counted at the flow at which the turn's last water left the headgate.
- After a correction, every turn's catch is worked out again, including the running turn's. Each
  other finished turn that now catches a different amount gets a correction, with the rider's name,
  the time, his reason, the farm whose turn he changed, and the earlier credit. The log then marks it
  as corrected.
- Caught water is shown before seepage. A finished turn's page says how much it caught and from which
  farm, and how much of its own the next finished turn caught. The log doesn't count that as lost.
- While no gate is open, a called farm's page and its grower's card say how much could still reach
  that gate, unless that rounds to 0.00 acre-feet.
