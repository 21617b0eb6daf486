# Whose Water Is Next

A live scoreboard for farms that share one irrigation ditch. It ranks them by how much of their fair share has reached them, after travel time and seepage, and calls the one that's furthest behind. Growers report opening and closing their gates. The ditch rider posts the flow, sets the supply and corrects the log. NOTES.md has the rules, and the choices that the brief left open.

## Starting it
    ADMIN_EMAIL=rider@example.com ADMIN_PASSWORD=choose-a-password stet run --watch

Open http://127.0.0.1:8081, and sign in as that rider. At the Desk, load the sample season or start your own. Growers join by themselves or are invited under People, and the rider gives each their gate under Farms. `stet run` prints the mail that it would send, and needs Node 22.15 or later. The server also starts with no settings, but has no rider until it's given those two. Any rider can demote or disable another.

    stet test     # the tests; --scripts also opens the built app in Chromium
    stet prove    # the proofs
    stet accept   # records the saved types, after they change

share/ has the arithmetic that the server and the page both use: water.stet measures a turn, ditch.stet ranks and calls the farms, and plan.stet looks ahead. In src/, start at state.stet, rules.stet and access.stet. The page starts at site/src/app.stet.

## What's proved
For every change that the server can save:
- A season's delivered and lost water are the sums of its turns in the log.
- Once a farm holds the turn, nobody else does until that turn is in the log. Only a farm that's called can take it.
- A grower opens, closes and stands aside only their own gate, and can put nothing in the log but their running turn, with the water that was measured for it.
- Only a rider corrects a finished turn, posts the flow, sets the supply or changes the farms.
- No turn is erased, and a correction keeps what the turn said before.
- Changing the supply changes no finished turn. Once there's a season, no reading is added or changed for a minute that has passed.

For every input to the arithmetic:
- Delivered, lost and unshared water add up to the supply, and so do their rounded figures.
- All that a turn draws is delivered or lost. The farm gets just what left in time to reach it, less seepage. Adding up the readings to find what left is only tested, against a minute-by-minute model.
- The ranking is in order of water received for each share. The farms that are called are just the waiting ones that are furthest behind, and one is called whenever any is waiting. Which farms count as waiting, what a fair share is, and totalling each farm's turns are only tested.
- At a steady flow, the length that's worked out for a turn brings the water that it's meant to, however far down the gate is.

A saved question can be opened only through one function, which is proved to refuse anyone but its asker or a rider.

## What's checked on every change, but not proved
No more is delivered and lost than the supply. No two turns in the log overlap. What a running turn has had is never changed. A change that broke one of these would save nothing, and a test of random reports and corrections finds none that does.

## What's only tested
That the server accepts what it should, and explains its refusals. The water that a correction works out, the times of the coming turns, and sharing out the last of the supply. Claims that come together, lost replies, stale screens, crashes and restarts. That no reply gives away a question or an email address. Everything that the page shows.

## Stet's parts
The log and the farms are in extra/data_table, and the page uses the starter's look, icons, dialogs and toasts. The standings leave data_table for a plain list, since their order is the result and mustn't be sorted or filtered away. So do the five latest readings, and the starter's list of people, which have nothing to sort. Times are on the clock, and not widgets/relative_time's "in 3 hours", since people plan their day by them.

## Putting it online
Stet's pages are experimental.

For a hosting service, run `stet release --verify --target x86_64-linux-gnu` and then `stet deploy docker`, which adds a Dockerfile and out/backup. Ship everything in out/, and give it these settings. `stet doc DEPLOY BACKUPS` has the rest.
- HOST=0.0.0.0 serves other machines, and PORT is 8080 by default. HOSTS lists the names that people call it by, separated by commas, such as notes.example.com or a router's nas.lan or nas.fritz.box. The server refuses any other, apart from an address or a local name such as localhost.
- STET_BEHIND_PROXY=https says that a proxy in front of it handles TLS. With no proxy, as on a local network, set it to `none`. Passwords and cookies then travel unencrypted.
- DATA is the folder that it saves in, which has to be on a disk that lasts. After the first start, set DATA_THERE=1, so that it won't start empty if that disk is missing. Back it up with `out/backup --from FOLDER --to NEW_FOLDER`, and never with cp.
- ADMIN_EMAIL and ADMIN_PASSWORD add the first rider. Use an address that's yours, since its mail can reset the password. If no rider can sign in, a new address adds another.
- SMTP is the mail relay's HOST:PORT, and SMTP_LOGIN is user:password@HOST if it needs a login. MAIL_FROM is the sender's address, and SITE_URL is where a mail's links lead.
