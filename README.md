# Whose Water Is Next

A live scoreboard for farms that share one irrigation ditch. It ranks them by how much of their fair share has reached them, after travel time and seepage, and calls the one that's furthest behind. Growers report opening and closing their gates, on the spot or up to 60 minutes later. The ditch rider posts the flow, sets the supply and corrects the log. NOTES.md has the rules.

A season can be started with "The next gate catches the water left in the ditch". A turn then catches only from the turn just before it. What it doesn't catch stays lost, even if a later turn's gate is open when that water goes by. No gate opens once the supply has all been drawn, so what the last turn leaves is lost too.

## Starting it
    ADMIN_EMAIL=rider@example.com ADMIN_PASSWORD=choose-a-password stet run --watch

Open http://127.0.0.1:8081, and sign in as that rider. At the Desk, load the sample season or start your own. Growers join by themselves or are invited under People, and the rider gives each their gate under Farms. `stet run` prints the mail that it would send, and needs Node 22.15 or later. The server also starts with no settings, but has no rider until it's given those two. Any rider can demote or disable another.

    stet test     # the tests; --scripts also opens the built app in Chromium
    stet prove    # the proofs
    stet accept   # records the saved types, after they change

share/ has the arithmetic that the server and the page both use: water.stet measures a turn, leftover.stet works out what the next one catches, ditch.stet ranks and calls the farms, and plan.stet looks ahead. In src/, start at state.stet, rules.stet and access.stet, and catches.stet says which turn catches from which. The lemmas are in share/proofs/ and src/proofs/, and proofs/found/ has the searches that `stet prove` saved. The page starts at site/src/app.stet.

## What's proved
For every change that the server can save, including by routes that are added later:
- A season's delivered and lost water are the sums of its turns in the log. Caught water comes off the losses.
- Once a farm holds the turn, nobody else does until that turn is in the log. No two turns in the log overlap, and none runs past the start of the running one. Struck turns don't count.
- Only a farm that's called can take the turn. It starts at the farm's distance. A late opening is 1 to 60 minutes before its report, and records when that arrived. Any other is at the minute that it's reported, or where the log ends if the clock has been set back.
- Closing a gate logs that turn just as it ran: its farm, season, times, distance, who reported it, and the water that's measured for it, up to what's left of the supply, with its catch. It closes no more than 60 minutes before its report, and never after it, unless the clock has been set back to before it opened. The log has the minute that each late report arrived.
- A turn that's corrected or added holds just the water that's measured for its times and its distance, by the readings or the rider's own flow, with its catch. If it's struck, it holds none, and if the supply ran out while it ran, no more than it drew then. An added turn takes its farm's distance.
- Every finished turn has caught just the water that the turn before it left in the ditch and that reached its gate while it was open, also after any correction. That's never more than was left, and no two turns catch from the same one. In a season without the option, nothing is caught, and no season's option changes.
- A correction that follows from another turn's changes only the catch, and so the credit. That turn's times, distance and drawn water stay.
- No turn is corrected or added so that it opens before a turn of an earlier season closed. Struck turns don't count, and nor does a change to just a catch.
- A grower opens, closes and stands aside only their own gate, and can put nothing in the log but the turn that they're closing. They can't open a gate that has had 48 of this season's turns in the last day. They ask questions only in their own name, and can't change one, or anyone else's name.
- Only a rider corrects a finished turn, posts the flow, sets the supply or changes the farms.
- No turn is erased. A correction keeps what the turn said before, including its distance, and says who made it and when. It never changes when a late report arrived.
- Changing the supply changes no finished turn, and nothing changes what a running turn has drawn so far, until its closing is reported. Its catch so far changes only when the log does. No reading is added, changed or removed for a minute that has passed, or that's before the end of the log.
- An ended season's turns, books, supply notices and questions stay as they were. A farm that has had a turn isn't removed during that season, and no turn is added for one that has been removed.

For every input:
- A late report that's taken opens or closes the turn just that many minutes back, and never opens it in a minute with no flow. One of 0 minutes isn't recorded as late. A report that's refused changes nothing, and closing a turn changes no other.
- A correction is saved only if the rider's form began from the turn's own distance, and the turn then has the distance that he sent. It changes no farm.
- Correcting or adding a turn changes no other, except for its catch. A turn whose catch changes gets one correction, with the rider, the time, his reason, the farm whose turn he changed, and what it said before.
- A change of supply is refused, and changes nothing, unless it names the current season. A change to a season's name or turn size touches no season but the one that it names. That the page names the season in which the rider began is only tested.
- Delivered, lost and unshared water add up to the supply, and so do their rounded figures. Closing a gate, correcting a turn and changing the supply never leave more delivered and lost than the supply.
- A turn's measured water is what you'd get by counting each minute at the saved reading that then held. All that it draws is delivered or lost, and the farm gets just what left in time to reach it and what it caught, less seepage. A catch changes neither what a turn draws nor what it leaves in the ditch.
- The rounded figures for where a finished turn's water came from add up to those for where it went.
- Each farm on the ditch is ranked once, by the sum of its turns in this season's log. The ranking is in order of water received for each share.
- A fair share is a farm's part of the supply less the losses, and the fair shares add up to that, to within a cubic foot for each farm. A farm is waiting if it's short of its share, isn't standing aside, and there's water left.
- The farms that are called are just the waiting ones that are furthest behind, and one is called whenever any is waiting. The ledger lets a called farm open on the spot whenever no gate is open and the flow is above zero.
- No turn, even one that's running when the supply is cut, is meant to bring more than its farm is owed, or than what's left of the supply can bring.
- At a steady flow, the length that's worked out for a turn that catches nothing brings the water that it's meant to, however far down the gate is. With a catch, that's only tested.

About what's private:
- Someone else's question makes no difference to a grower's list of questions, or to whether and why their own is refused. No question makes a difference to the board, the log, a turn's page or an account's details.
- The board is the same whatever people are called.
- A saved question can be opened only through one function, which refuses anyone but its asker or a rider. No change, even a rider's, erases it or makes it someone else's.

### Where the proofs stop
- The sample brings its own past, so the rules about when a turn opens, who signed it and past readings apply once there's a season. That its turns hold their measured water is checked as it loads, and isn't proved.
- "Now" is the server's clock. If that's set back during a turn, the server can't tell how long the turn had run, so a reading or a cut may then change its water. The rider then has to correct that turn. While the clock is behind the last turn that counts, or the running turn's opening, only a report of 0 minutes is taken, and it counts from there.
- A turn that an earlier release saved with an earlier season's date keeps counting until the rider strikes it out or moves it.
- That the catches are right is proved from one change to the next, starting from no turns. It isn't checked as the server starts. Turns from before the option have caught nothing, which is right for them.
- The rules don't see a request. That a correction saves the times that the rider typed, for instance, is only tested.
- The proofs of privacy cover the routes that src/privacy.stet names, and not timing.
- They take Stet's store, and who it says is signed in, on trust. They say nothing of a call that panics, which saves nothing.

## What's checked on every change, but not proved
The books' type refuses a figure below zero, or more delivered and lost than the supply. That's all that covers a correction giving back more than the books hold, a catch taking more off the losses than they hold, and new code that changes the books without `plus`, `corrected` or `with_supply`.

Rows that another release saved are checked as the server starts: that the books agree with the log, and that no turns overlap.

## What's only tested
- That the server accepts what it should, and explains its refusals. Random reports, both late and on the spot, catches, corrections, readings, cuts, changes to farms, new seasons and jumps of the clock are compared with a plain model, in src/model.tests.
- That a turn is meant to bring as much as it should, when it's due, the times of the coming turns, and sharing out the last of the supply. The limit of 40 farms, and that an answer isn't changed.
- That a late report is taken whenever it should be, and that a late opening is refused if the supply would have run out before it was raised.
- Calls that come together, lost replies, stale screens, crashes and restarts. The gate tries each race in only 4 to 15 orders, and `stet test src/gates.tests --for 1m` tries thousands.
- That no reply gives an email address to anyone but a rider, and that the other routes don't give away a question.
- That a rider who is disabled or demoted loses their access, even with the ids that they knew.
- Everything that the page shows, including the running turn's catch, the farms that it names, the warning about closing early, and how much could still reach a gate.

## Stet's parts
The log and the farms are in extra/data_table, and the page uses the starter's look, icons, dialogs and toasts. The standings leave data_table for a plain list, since their order is the result and mustn't be sorted or filtered away. So do the five latest readings, and the starter's list of people, which have nothing to sort. Times are on the clock, and not widgets/relative_time's "in 3 hours", since people plan their day by them.

## Putting it online
Stet's pages are experimental.

For a hosting service, run `stet release --verify --target x86_64-linux-gnu` and then `stet deploy docker`, which adds a Dockerfile and out/backup. Ship everything in out/, and give it these settings. `stet doc DEPLOY BACKUPS` has the rest.
- HOST=0.0.0.0 serves other machines, and PORT is 8080 by default. HOSTS lists the names that people call it by, separated by commas, such as notes.example.com or a router's nas.lan or nas.fritz.box. The server refuses any other, apart from an address or a local name such as localhost.
- STET_BEHIND_PROXY=https says that a proxy in front of it handles TLS. With no proxy, as on a local network, set it to `none`. Passwords and cookies then travel unencrypted.
- DATA is the folder that it saves in, which has to be on a disk that lasts. After the first start, set DATA_THERE=1, so that it won't start empty if that disk is missing. Back it up with `out/backup --from FOLDER --to NEW_FOLDER`, and never with cp.
- ADMIN_EMAIL and ADMIN_PASSWORD add the first rider. Use an address that's yours, since its mail can reset the password. If no rider can sign in, a new address adds another.
- SMTP is the mail relay's HOST:PORT, and SMTP_LOGIN is user:password@HOST if it needs a login. MAIL_FROM is the sender's address, and SITE_URL is where a mail's links lead.

A release from before late reports can't open data that this one has saved, so back up before you upgrade.
