# Whose Water Is Next

This is a live scoreboard for farms that share one irrigation ditch. Only one farm takes water at a time, and in a dry summer each wants to know that it's getting its part. The board ranks the farms by how much of their fair share has really reached them, and calls the one that's furthest behind to take the next turn.

- The **rider** is the person who runs the ditch. He sets the season's supply of water, posts the flow, and corrects the log of turns. A **grower** runs a farm, and reports opening and closing its gate.
- A **share** is a unit of ownership in the ditch. A farm with 10 of 40 shares is owed a quarter of the water.
- An **acre-foot** is enough water to cover an acre a foot deep, which is 43,560 cubic feet.
- A **cfs** is a flow of one cubic foot a second. It's measured at the headgate, where the ditch begins. At 12.1 cfs, one acre-foot goes by in an hour.

Water takes 20 minutes to travel a mile, and 2% of it seeps away for each mile. A farm is credited only with what reaches its gate, so a farm further down gets a longer turn. Water that's still on its way when the gate closes is lost. All the farms bear those losses together, since a farm's fair share is its part of the supply less all that has been lost so far.

## Running a turn
Start the server from this folder. It needs Stet, and Node 22.15 or later.

    ADMIN_EMAIL=rider@example.com ADMIN_PASSWORD=choose-a-password stet run --watch

1. Open http://127.0.0.1:8081, press **Sign in**, and give that address and password. You are now the rider.
2. Go to the **Desk**. Name the season "Summer", enter a supply of 100 acre-feet, and press **Start the season**. Each turn is meant to bring 0.5 acre-feet a share, unless you change that.
3. Enter a flow of 12.1 cfs, and press **Post the reading**.
4. Under **Farms**, press **Add a farm** for each of these.

   | Name | Miles below the headgate | Shares |
   |-|-|-|
   | Head | 0 | 10 |
   | Middle | 3 | 20 |
   | Tail | 9 | 10 |

5. Go to the **Board**. It says "Tail is called next", and that Tail needs 9h 6m to get its 5.00 acre-feet. No farm has had any water yet, so all three are level, and any of them may open.
6. Head's water arrives at once, so choose **Head** in the standings, and press **Open the gate**. Back on the Board, the heading is now "Head has the water".
7. Wait about six minutes, until the board says that 0.10 of 5.00 acre-feet have reached the gate. Press **Close the gate**, and then **Close it now**, since that's early.
8. Read the board. Head has had 0.10 of its 25.00 acre-feet, which is 0.4%, so it's ranked last and Tail is called. Of the season's water, 0.10 is delivered, 0.00 is lost and 99.90 is still unshared. The turn is in the **Log**.

Anyone can read the board without an account. Growers create their own accounts or are invited under **People**, and the rider gives each a gate under **Farms**. They then report for themselves, though the rider can still report for anyone. `stet run` prints the mail that it would send. To see a busier ditch, load the sample season at the Desk before you set anything up.

## Limits to know
- A ditch has up to 40 farms, within 25 miles of the headgate.
- Nothing closes a gate by itself, so a turn that runs over is credited in full.
- An opening or a closing can be reported up to 60 minutes late. After that, the rider has to add the turn or correct it, in the Log.
- The server knows of a turn only once it's reported, so it can take a cut in the supply to less than has really run. That turn's late opening is then refused, and the rider has to raise the supply and add the turn.
- A season can be started with "The next gate catches the water left in the ditch". A turn then catches only from the turn just before it, and what it misses stays lost. So does what the season's last turn leaves.
- A season's last turns can bring almost nothing, since most of their water is lost on the way. The rider can stand those farms aside, and the call then passes over them.
- If the server's clock is set back, a reading or a cut may change a running turn's water, and the rider has to correct that turn. No late report is taken until the clock has caught up with the last turn and the season's start.
- The server has no rider until it's given ADMIN_EMAIL and ADMIN_PASSWORD. Any rider can demote or disable another.

## What's proved, and what's only tested
`stet prove` shows that no change that the server can save breaks these rules, even through a route that's added later.
- Only one farm holds the turn at a time, and only a farm that's called can take it. No two turns in the log overlap, unless one is struck out.
- A grower reports only for their own gate. Only a rider corrects a finished turn, posts the flow, sets the supply, or adds, edits or removes a farm.
- No report moves a gate's time back by more than 60 minutes, or forward at all.
- A turn is credited with just the water that's measured as reaching its gate, and no water is caught twice. A season's delivered and lost water are the sums of its turns.
- A change of supply leaves past deliveries untouched, and no reading is posted for a minute that has passed.
- No turn is erased, and a correction keeps what the turn said before. The turns and totals of a season that has ended stay as they were.

It also proves these of today's code.
- Delivered, lost and unshared water add up to the supply. That none of them is below zero is checked on every change.
- The farms are ranked by the water that they've had for each share. Of those that are still owed water and aren't standing aside, the ones that are furthest behind are called, while there's water left.
- A running turn's explained length ends at its due time, unless its goal has been cut to nothing.
- A grower's question can be opened only by them or a rider, and the board doesn't depend on anyone's name.

The proofs trust Stet's store, and what it says about who is signed in. They assume that the server's clock isn't set back, and some leave out the past that the sample season brings with it. Data that another release saved is checked at the start only for its totals and for overlaps.

Everything else is only tested. That includes whether each request that should be accepted is, how much a turn is meant to bring, when it's due, the coming turns, and all that the pages show. It also includes keeping email addresses private, and who can make someone a rider. The tests compare random seasons with a plain model, and try calls that come together, lost replies and crashes.

    stet test     # runs the tests; --scripts also opens the built app in Chromium
    stet prove    # checks the proofs
    stet accept   # records the saved types, after they change

NOTES.md has the rules in full, and AGENTS.md says where to find things in the code.

## Stet's parts
The log and the farms are in extra/data_table, and the page uses the starter's look, icons, dialogs and toasts. The standings leave data_table for a plain list, since their order is the result and mustn't be sorted or filtered away. So do the five latest readings, and the starter's list of people, which have nothing to sort. Times are on the clock, and not widgets/relative_time's "in 3 hours", since people plan their day by them.

## Putting it online
Stet's pages are experimental.

For a hosting service, run `stet release --verify --target x86_64-linux-gnu` and then `stet deploy docker`, which adds a Dockerfile and out/backup. Ship everything in out/, and give it these settings. `stet doc DEPLOY BACKUPS` has the rest.
- HOST=0.0.0.0 serves other machines, and PORT is 8080 by default. HOSTS lists the names that people call it by, separated by commas, such as notes.example.com or a router's nas.lan or nas.fritz.box. The server refuses any other, apart from an address or a local name such as localhost.
- STET_BEHIND_PROXY=https says that a proxy in front of it handles TLS. With no proxy, as on a local network, set it to `none`. Passwords and cookies then travel unencrypted.
- DATA is the folder that it saves in, which has to be on a disk that lasts. After the first start, set DATA_THERE=1, so that it won't start empty if that disk is missing. Back it up with `out/backup --from FOLDER --to NEW_FOLDER`, and never with cp.
- ADMIN_EMAIL and ADMIN_PASSWORD add the first rider. Use an address that's yours, since its mail can reset the password. If no rider can sign in, a new address adds another.
- SMTP is the mail relay's HOST:PORT, and SMTP_LOGIN is user:password@HOST if it needs a login. MAIL_FROM is the sender's address, and SITE_URL is where a mail's links lead.

A release from before late reports can't open data that this one has saved, so back up before you upgrade.
