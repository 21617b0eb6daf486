# Whose Water Is Next

A live scoreboard for farms that share one irrigation ditch. It ranks them by how much of their fair share has reached them, after travel time and seepage, and calls the one that's furthest behind. Growers report opening and closing their gates, on the spot or up to 60 minutes later. The ditch rider posts the flow, sets the supply and corrects the log. NOTES.md has the rules.

A season can be started with "The next gate catches the water left in the ditch". A turn then catches only from the turn just before it. What it doesn't catch stays lost, even if a later turn's gate is open when that water goes by. No gate opens once the supply has all been drawn, so what the last turn leaves is lost too.

A season's last turns can bring almost nothing, since most of their water is lost on the way, unless the rider stands those farms aside.

## Starting it
    ADMIN_EMAIL=rider@example.com ADMIN_PASSWORD=choose-a-password stet run --watch

Open http://127.0.0.1:8081, and sign in as that rider. At the Desk, load the sample season or start your own. Growers join by themselves or are invited under People, and the rider gives each their gate under Farms. `stet run` prints the mail that it would send, and needs Node 22.15 or later. The server also starts with no settings, but has no rider until it's given those two. Any rider can demote or disable another.

    stet test     # the tests; --scripts also opens the built app in Chromium
    stet prove    # the proofs
    stet accept   # records the saved types, after they change

share/ has the arithmetic that the server and the page both use: water.stet measures a turn, leftover.stet works out what the next one catches, ditch.stet ranks and calls the farms, and plan.stet looks ahead. In src/, start at state.stet, rules.stet and access.stet, and catches.stet says which turn catches from which. The lemmas are in share/proofs/ and src/proofs/, and proofs/found/ has the searches that `stet prove` saved. The page starts at site/src/app.stet.

## What's proved
A turn's *catch* is the water that it gets from what the turn before it left in the ditch. A *struck* turn is one that the rider has marked as never having run. A turn is *running* from when its opening is reported until its closing is.

### For every change that the server can save
These also hold for routes that are added later.

Taking a turn:
- Once a farm holds the turn, nobody else does until that turn is in the log. No two turns overlap, unless one is struck.
- A farm can take the turn only if it's called when its report arrives. The turn is measured at the distance that the farm has then.
- No report moves a gate's time back by more than 60 minutes, or forward at all. A late report keeps the minute that it arrived, even after a correction.
- A late opening is never dated before its season started. By the time of each change of supply since, its water fits what was left both before and after that change, as the log stands when it's reported.
- Closing a gate logs the turn just as it ran: its farm, season, times and distance, who reported it, and its measured water, up to what's left of the supply.

The water:
- A season's delivered and lost water are the sums of its turns in the log. Caught water comes off the losses.
- Each finished turn has caught just the leftover water that reached its gate while it was open, even after corrections. That's never more than was left, and no two turns catch from the same one.
- Whether gates catch water can't change during a season. If they don't, nothing is caught.
- Changing the supply changes no finished turn.
- Nothing changes what a running turn has drawn so far. Its catch so far changes only when the log does.
- No flow reading is added, changed or removed for a minute that has passed, or that's before the end of the log.

Corrections:
- No turn is erased. A correction keeps what the turn said before, and says who made it and when.
- A corrected or added turn holds just the water that's measured for its times and distance, by the readings or the rider's own flow. An added turn takes its farm's distance.
- A struck turn holds no water. A turn during which the supply ran out is never corrected to draw more than it did.
- No turn is corrected or added so that it opens before an earlier season's last turn closed. Struck turns don't count, and nor does a change to just a catch.
- An ended season's turns, totals, supply notices and questions stay as they were.
- A farm that has had a turn isn't removed during that season, and no turn is added for a farm that has been removed.

Who may do what:
- Only a rider corrects a finished turn, posts the flow, sets the supply or changes the farms.
- A grower opens, closes and stands aside only their own gate, and adds nothing to the log but the turn that they're closing. They can't open a gate that has had 48 of this season's turns in the last day.
- A grower asks questions only in their own name, and can't change a question or anyone else's name. Not even a rider can erase a question, or make it someone else's.

### For every input to today's code
Reports and the rider's changes:
- A late report moves the gate's time back by just the minutes that it gives, and never opens a turn in a minute with no flow. A report of 0 minutes isn't recorded as late.
- A refused report changes nothing, and closing a turn changes no other turn.
- Correcting or adding a turn changes other turns only in their catch, and so in their credit. Each of those gets one correction, which has the rider, the time, his reason, the farm whose turn he changed, and what it said before.
- A corrected turn gets the distance that the rider sent, and no farm changes. The correction is refused if his form began from an out-of-date distance.
- A change of supply or a missed turn is refused unless it names the current season, and the turn goes into that season's log and books alone. A change to a season's name or turn size touches only the season that it names.

Measuring:
- Delivered, lost and unshared water add up to the supply, and so do their rounded figures. Closing a gate, correcting a turn and changing the supply never leave more delivered and lost than the supply.
- A turn's measured water is what you'd get by counting each minute at the reading that then held. All of it is delivered or lost. The farm gets what left in time to reach it, plus its catch, less seepage.
- A catch changes neither what a turn draws nor what it leaves in the ditch.
- A finished turn's rounded figures for where its water came from add up to those for where it went.

Who is next, and for how much:
- Each farm is ranked once, by the water that this season's log gives it for each of its shares.
- A farm's fair share is its part of the supply less the losses. The fair shares add up to that, to within a cubic foot for each farm.
- A farm is waiting if it's short of its fair share, isn't standing aside, and there's water left. The waiting farms that are furthest behind are called, and no others.
- A called farm can open on the spot whenever no gate is open and water is flowing, once the report has passed the checks on who sent it. That those let the right people through is only tested.
- A turn is never meant to bring more than what's left of the supply can, or more than its farm is owed, even after a cut. Working out what's owed is only tested. A gate that's left open can still take more than it's owed.
- If the last reading holds, the length that's worked out for a turn is enough to bring what it's meant to, however far down the gate is. For a turn with a catch, that's only tested.
- The length that a farm's page works out for its running turn is at that turn's own distance, and ends at its due time, unless its goal has been cut to nothing. A turn that's on hold has none. How the length is split and shown is only tested, as is that a called farm gets the turn that's explained.

Privacy:
- A saved question can be opened only by its asker or a rider.
- Other people's questions make no difference to a grower's list of questions, or to whether and why their own is refused. No question makes a difference to the board, the log, a turn's page or an account's details.
- The board gives away no account's name, since it's the same whatever people are called.

### Where the proofs stop
- They cover the server and the arithmetic, and of the page only a running turn's length. It's only tested that the page sends what was typed, for the season that the rider began in, and that a correction saves the times and the flow that were sent.
- The server knows of a turn only once it's reported. So it can take a cut to less than has really run. That turn's late opening is then refused, and the rider has to raise the supply and add the turn.
- They assume that the server's clock isn't set back. If it is, a reading or a cut may change a running turn's water, and the rider has to correct that turn. Until the clock catches up with the last turn and the season's start, only a report of 0 minutes is taken, and it can be dated later than the clock says.
- The sample brings its own past, so the rules about a report's time, who made a correction and past readings apply only once it has loaded. Its turns' water is checked as it loads.
- That the catches are right is proved from one change to the next, starting from no turns, and isn't checked as the server starts. Turns from before gates could catch have caught nothing, which is right for them.
- A turn that an earlier release saved with an earlier season's date keeps counting until the rider strikes it out or moves it.
- The proofs of privacy cover the routes that src/privacy.stet names, and not how long a reply takes.
- They trust Stet's store, and what it says about who is signed in and who is a rider. That only a rider can make someone a rider is only tested.
- They say nothing of a call that panics, which saves nothing.

## What's checked on every change, but not proved
The books' type refuses a figure below zero, or more delivered and lost than the supply. That's all that covers a correction giving back more than the books hold, a catch taking more off the losses than they hold, and new code that changes the books without `plus`, `corrected` or `with_supply`.

Rows that another release saved are checked as the server starts: that the books agree with the log, and that no turns overlap.

## What's only tested
- That the server accepts what it should, and explains its refusals. Random reports, both late and on the spot, catches, corrections, readings, cuts, changes to farms, new seasons and jumps of the clock are compared with a plain model, in src/model.tests.
- That a turn is meant to bring as much as it should, when it's due, the times of the coming turns, and sharing out the last of the supply. The limit of 40 farms, and that an answer isn't changed.
- That a late report is taken whenever it should be.
- Calls that come together, lost replies, stale screens, crashes and restarts. The gate tries each race in only 4 to 15 orders, and `stet test src/gates.tests --for 1m` tries thousands.
- That no reply gives an email address to anyone but a rider, and that the other routes don't give away a question.
- That a rider who is disabled or demoted loses their access, even with the ids that they knew.
- Everything that the page shows, including turning cubic feet into acre-feet, the running turn's catch, the farms that it names, the warning about closing early, how much could still reach a gate, and keeping the lit gate in view. That a drawing which was scrolled before the page's script arrived is left alone was only tried by hand.

## Stet's parts
The log and the farms are in extra/data_table, and the page uses the starter's look, icons, dialogs and toasts. The standings leave data_table for a plain list, since their order is the result and mustn't be sorted or filtered away. So do the five latest readings, and the starter's list of people, which have nothing to sort. Times are on the clock, and not widgets/relative_time's "in 3 hours", since people plan their day by them.

## Putting it online
Stet's pages are experimental.

For a hosting service, run `stet release --verify --target x86_64-linux-gnu` and then `stet deploy docker`, which adds a Dockerfile and out/backup. Ship everything in out/, and give it these settings. `stet doc DEPLOY BACKUPS` has the rest.
- HOST=0.0.0.0 serves other machines, and PORT is 8080 by default. HOSTS lists the names that people call it by, separated by commas, such as notes.example.com or a router's nas.lan or nas.fritz.box. The server refuses any other, apart from an address or a local name such as localhost.
- STET_BEHIND_PROXY=https says that a proxy in front of it handles TLS. With no proxy, as on a local network, set it to `none`. Passwords and cookies then travel unencrypted.
- DATA is the folder that it saves in, which has to be on a disk that lasts. After the first start, set DATA_THERE=1, so that it won't start empty if that disk is missing. Back it up with `out/backup --from FOLDER --to NEW_FOLDER`, and never with cp.
- ADMIN_EMAIL and ADMIN_PASSWORD add the first rider. Use an address that's yours, since its mail can reset the password. If no rider can sign in, a new address adds another.
- SMTP is the mail relay's HOST:PORT, and SMTP_LOGIN is user:password@HOST if it needs a login. MAIL_FROM is the sender's address, and SITE_URL is where a mail's links lead.

A release from before late reports can't open data that this one has saved, so back up before you upgrade.
