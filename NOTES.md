# Notes

## Rules that always hold
src/rules.stet says where each of these is checked, by its number.

### Who may do what
| Who | Sees | Does |
|-|-|-|
| A visitor | The board, which names farms but not people, and how each farm's turn is worked out | Joins, or signs in |
| A grower | That, the log of turns, and their own questions | Opens and closes their own gate, stands it aside, and asks about its turns |
| A rider | All of it, and people's email addresses | Reports for any gate, posts the flow, sets the supply, corrects turns, and keeps the farms, seasons and accounts |

1. A grower reports only for their own gate.
2. Only the rider posts the flow, sets the supply, changes the farms and corrects a finished turn.
3. A grower's question is seen only by them and the rider.

### The gates
4. The farm furthest behind is called next, and only a farm that's called can take the turn, even
   through the rider.
5. Only one farm holds the turn at a time, even when two claim it together. No two turns in the log
   overlap.
6. A farm is credited only with water that reaches its gate.
7. No report moves a gate's time back by more than 60 minutes, or forward at all. A turn that was
   reported late keeps the minute that the report arrived, also after a correction.
   - The minutes are a whole number, counted back from when the report reaches the server. The turn's
     water, catch and due time follow from its times, by the readings that held then. Who is called,
     the goal and the gate's distance go by how things stand when the report arrives.
   - A turn can't close before it opened, but may close in the same minute.
   - A late opening is refused, with the first reason that applies, if:
     1. a gate is open;
     2. by the time of a cut it would have drawn more than that cut left, even if the supply has been
        raised again;
     3. its farm isn't called, or the flow has stopped since;
     4. it's before the last turn closed, even one of no length or of an earlier season, unless that
        turn is struck out;
     5. nothing was flowing at that minute;
     6. it's before its season started;
     7. the supply has been raised since, and would have run out before that.
8. A running turn's explained length ends at its due time.

### The log
9. No turn is ever erased, and a correction keeps what the turn said before, including its distance.
   That changes only when the rider changes it.
10. No water is credited twice. A turn catches no more than the turn before it left in the ditch, and
    only what reaches its gate from its opening minute up to, but not including, its closing minute.
    - The turn before is the last of the same season, even the same farm's. Struck turns and those of
      no length are passed over. What it left is what it really drew, by the readings or the rider's
      own flow, and that moves on at the usual speed.
    - A catch is credited as it arrives, less seepage for the gate's whole distance, and moves from
      lost to delivered. It changes neither what's unshared nor the earlier turn's credit, and no
      limit on what a turn may draw counts it.
    - After a correction, every catch is worked out again, including the running turn's. That's all
      that changes in another turn. Each finished turn whose catch changes gets a correction of its
      own, with the rider's name, the time, his reason, the farm whose turn he changed, and the
      earlier credit.

### The seasons
11. Water delivered, lost and still unshared adds up to the season's supply, and none of the three is
    ever below zero.
12. Neither a reading nor a change of supply touches water that has already run, even in a turn that's
    still running or is reported late. So the supply can't be cut below what has left the headgate.
13. A season that has ended stays as it was, except that a renamed farm has its new name there too.
14. A turn that's added or corrected never opens before an earlier season's last turn closed, though
    it may open before its own season started. Struck turns don't count, in either season. So a turn
    that's already saved with an earlier date can only be struck out, or moved to a later one.
15. Whether a season's gates catch water is fixed when it starts.
16. A change applies only to the season that it was meant for, and is refused if another has started.
    That covers a season's name and turn size, and these:
    - A change of supply is meant for the season in which the rider began to type it. Once he has been
      refused, his next press makes it in the new one.
    - A missed turn is meant for the season whose log showed when its form was opened. It's refused at
      every press, and what was typed stays, until he opens the form anew.

Rules 7 and 12 rest on the server's clock, and README.md gives the limits if that's set back.

## Other rules

### Sharing the water
- The books are kept in whole minutes and cubic feet, and shown in acre-feet.
- A farm that has had its whole fair share isn't called. Water that a farm never takes stays unshared,
  and to hand it to the others, the rider changes the farms' shares.
- Water that a farm wastes is everyone's loss. A gate that's closed before its water arrives is
  credited nothing and stays called. The rider's remedy is to take the gate from its grower.
- A farm that isn't ready stands aside, or the rider stands it aside, and the call passes on.
- Farms that are exactly level are all called, and the first to open takes the turn.
- A turn is meant to bring the same water for each share. The season's last turns are shortened, so
  that what's left goes round. A cut can shorten the turn that's running, and nothing makes its goal
  larger than it was when it opened.
- Where gates catch, a turn is due at the first minute by which its goal has reached the gate, which
  can be before its own water has. Elsewhere it waits for its water, even with a goal of nothing.
- No gate opens while the flow is zero. A reading holds until the next, even into a new season.
- Once a gate has had 48 of this season's turns in 24 hours, only the rider can open it.
- A turn stops drawing water when the supply runs out. Until that gate is closed, the supply can't be
  changed and no turn can be corrected. No correction gives that turn more than it drew, even if the
  supply is raised. To mend it, the rider raises the supply, strikes the turn out, and adds it whole.
- If the server's clock is set back, the next turn or reading starts where the log ends, and a new
  reading replaces any that are dated after it. A report of 0 minutes is still taken then, and closes
  a turn no sooner than it opened. That can date it forward, which keeps rule 5.

### The rider's work
- A correction can change a turn's times or its distance, measure it by the rider's own flow, or
  strike it out. The rider can also add a turn that nobody reported, from up to a year before the
  season started, which takes the farm's distance as it is now. Each needs a reason, which everyone
  with an account can read.
- A grower has one unanswered question about a turn at a time, and an answer can't be changed.
- A new season needs every gate closed, and starts every farm at 0%. A farm that was standing aside
  still is. The old season stays in the log, but its questions are no longer shown.
- A change to a farm's shares counts for the whole season. A farm that has had a turn can't be removed
  until the next. Each farm has one grower, who may have several.
- The sample loads only before there are any farms or seasons. Its farms have no growers, and its
  gates catch water.

### What the pages show
- Times are shown and entered in the device's time zone.
- Of farms that are level, the board lists the one furthest down the ditch first.
- The drawing keeps the gates apart, with the ditch showing between them. They shrink where there are
  many, and then the drawing scrolls. It brings the running gate into view when the board is opened
  and when a gate opens, and at no other time, without moving the page. Its bright water goes by the
  farms' distances as they are now.
- A farm's page explains its running turn from its opening, by the turn's own distance and the readings
  during it. Each other gate is shown as if it had that turn, or as "On hold" if the flow stopped too
  soon for it. A turn that's on hold, or whose goal has been cut to nothing, isn't explained. A called
  farm's page explains what it gets by opening now, even if others are level with it.
- A report's minutes start at 0 each time. A refused report says why, and what was typed stays.
- Closing more than 15 minutes early is confirmed first. That's counted from the minute that the gate
  closed to its due time, by the readings that had been posted by that minute, and by the supply as it
  is now. So a turn that was on hold then closes without a warning.
- The log says who reported each turn. The board's running turn says when a late opening was reported,
  and a finished turn's page says so for its opening and its closing, even if it's struck out. The
  log marks a turn as corrected for a changed catch, but not for a late report.
- The box for catching is unticked at first, and the desk and the board say when it's on.
- The coming turns, and the explanation of a turn's length, count the catch. The time that it saves is
  counted at the flow at which the turn's last water left the headgate.
- Caught water is shown before seepage. A finished turn's page says how much it caught and from which
  farm, and how much of its own the next finished turn caught. The log doesn't count that as lost.
- While no gate is open, a called farm's page and its grower's card say how much could still reach
  that gate, unless that rounds to 0.00 acre-feet.
