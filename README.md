# Pilgrim Desk

Pilgrim Desk is a web app with which a pilgrims' association certifies how far someone has walked on the Camino de Santiago.

A walker types in the dated stamps from their paper credential, and marks any that they reached by a ride, such as a bus. The app rebuilds their route, adds up what they did on foot, and flags the days that look doubtful. Hostel keepers are asked to vouch for the stays at each end of those days. A volunteer then counts each doubtful day, or leaves out some or all of it. Finally, the volunteer grants a certificate to print, or sends the walk back and says what's missing.

SPEC.md is the owner's brief, and NOTES.md has the detailed rules.

## From an empty folder to a certificate
With Stet installed, run this in the project's folder. It starts a server on a new, empty data folder, and prints its mail in place of sending it.

    DATA=$(mktemp -d) ADMIN_EMAIL=admin@example.com ADMIN_PASSWORD=a-long-password stet run

1. Once it prints `ready 8080`, open http://127.0.0.1:8080, and sign in with that address and password. Open **Paths**, and press **Load the main Caminos**.
2. Nobody can certify their own walk, so you need a second person. Open the same address in a private window, and press **Create an account**. Enter ana@example.com, the name Ana and a password such as another-password, and press **Join**. Copy the code that the server prints into **Code**, and press **Join** again.
3. As Ana, name a new walk Spring, and press **Start**. Add stamps for Sarria on May 1, 2026, Palas de Rei on May 2 and Melide on May 3. The page shows 61.4 km, and one day to review, since 47.0 km on May 2 looks too fast. Press **Send to the desk**.
4. As the admin, open **Desk**, and choose Ana. Press **Count this day**, then **Grant 61.4 km**, and then **Grant it**.
5. In either window, press **Open the certificate**. Certificate no. 00001 is for Ana's 61.4 km, "setting out from Sarria on May 1, 2026, and reaching Melide on May 3, 2026."

Press Ctrl-C to stop the server. If you leave out `DATA`, it keeps its data in the folder data/.

At a real desk, you also invite volunteers and keepers under **People**, and give keepers their towns under **Keepers**. Under **Paths**, you can enter your own towns and paths, and merge a town that was entered twice.

## Words
- A *credential*, or *walk*, is one pilgrimage's stamps.
- A *path* joins two neighboring towns, and may be part of a named *Camino*. A *route* is a chain of paths.
- A *leg* goes from one stamp to the next. It's a *ride* if it leads to a marked stamp in another town. It's *walked* if it's on foot, known paths join its towns, and it isn't left out.
- A *break* is where a walked leg begins in another town than the one where the last ended.
- A *ruling* is a volunteer's decision on a doubtful day. It *lapses* if that day changes.
- A path makes a *close loop* if it forms a loop with a shortest other route between its towns, and that loop's longest path differs from the rest by no more than a tenth of its own length.
- A merge joins a *duplicate* town to a *kept* one.

The pages say "way" for both a leg and a route.

## What's proved, and what's only tested
The proofs are about what the server works out and saves, for any stamps and paths. What the pages show and print is only tested. The proofs say what can't be saved, and not that a fair request is accepted. That's tested, also by comparing generated walks with a plain model. They trust Stet's store, and don't cover a request that panics, which saves nothing. In all of them, a person means one account.

### The rules in SPEC.md
These are all proved, with the gaps that they name.
- **The shortest route is credited.** A leg that isn't a ride takes a real route, and none is shorter. There's said to be no path only if there's none. Noticing and breaking ties is only tested.
- **No stretch of path counts twice.** A walk's distance is the sum of the paths on its walked legs, and no path counts twice, in either direction. Two paths may still lie on the same ground.
- **An implausibly fast day always goes to a person.** A day is doubtful just when NOTES.md says so, and no certificate is granted until every doubtful day has a ruling. Whatever the dates and the rides, that includes over 60 km on foot between two stamps, over 40 km between two of one date, and over 40 km in the rest of a day after a ride.
- **Stamps can't change once a certificate is granted.** A certified credential never changes, down to its breaks and its stamps' marks, and isn't deleted.
- **Keepers vouch for stays in their own towns.** They answer only there, and only for other people. Nothing else writes an answer, except that a merge copies one unchanged to the kept town.
- **A volunteer enters the paths, and grants a certificate or explains what's missing.** Only a volunteer changes the towns and paths. Only one who isn't its walker rules on a walk's days, certifies it or sends it back, and it's never sent back without an explanation.

### What else is proved
Of how a walk is worked out:
- Routes use just the saved paths, in either direction and at their saved lengths.
- The days are in order of date, and stamps of one date keep their order. Each stamp gives one leg, which starts where the last one ended.
- A leg is a ride just if its stamp is marked and follows one in another town. A ride earns nothing, whatever the rulings.
- A leg is left out only by a ruling on its own day, for the whole day or for that leg. That ruling is followed.
- A walk starts where its first walked leg begins, and ends where its last one does. No credited day is outside those dates. It has just the breaks that its walked legs give, in order.
- The stays in doubt are at each end of a doubtful day, or of its legs on foot if it has a ride. That their keepers are then asked is only tested.
- A keeper's "no record" of a stamp is in the evidence for any walk that has that stamp, and for its day.

Of certificates:
- A new certificate has the distance, the start, the end and all the breaks that its stamps give on the saved paths. It shares no date with another of its walker's.
- It has the names on its walker's and its volunteer's accounts, and the time of the grant.
- It takes the next number, and the count of certificates changes with nothing else. No two get the same number.
- It has the name, distance, towns, dates and breaks that the page sent as what the volunteer saw. That the page sends what it showed is only tested.

Of rulings:
- A new ruling is on a doubtful day, is the only one for its date, and has a reason if it leaves anything out. Any legs that it names are that day's, and on foot. That the day has several is only tested.
- A ruling stays with its credential, even once it has lapsed, until its date is ruled on anew.
- The lapsed rulings that are listed for the desk are just those that left something out of a day that the walk no longer has, in order of date. A certificate is only granted if the page sent the date of each as one that the volunteer saw. That the page shows them, with their towns and reasons, is only tested.

Of who can do what:
- Only its walker changes a credential's stamps or their marks, and never while it's at the desk. A merge can still change the town that a stamp counts for, until it's certified.
- Nobody rules on a disabled walker's walk, sends it back or certifies it.
- Only a volunteer changes a person's name or the keepers, or merges towns. No town is removed.
- A request can read a credential only as a walker, a volunteer or a keeper. A walker gets only their own, a volunteer never gets a draft, and a keeper gets only stays in their own towns. Looking up a stranger's walk, or a draft at the desk, gets the same refusal as for no walk at all. That no reply then gives away a draft, or the rest of a walk to a keeper, is only tested.

Of close loops:
- The search only finds a loop that's close and goes by a shortest other route. It finds none only if there's no other route, or a shortest one isn't close. That it tries every tied route, and that it's run on each new, changed or moved path, is only tested. So "a close loop is never saved unasked" isn't proved.
- A volunteer's answer about a loop is only saved if the loop that the page sent with it is still the one that's found. It changes just the path that they entered and, for the same ground, the longest.

Of merges:
- A merge leaves no path to its duplicate, and gives the kept town the duplicate's path to each town that it had none to. It changes no other path, no town's name or position, and no credential.
- It loses no "no record", and each in the duplicate is now in the kept town. Of a keeper's answers in both towns, a "no record" prevails, and otherwise the kept town's.
- It's never undone, and a duplicate takes no part in another, except to follow its kept town.
- A stamp in a duplicate is read as one in the kept town, and nothing else about it changes. That every screen reads it so, and that a certified walk keeps the towns that it was granted with, is only tested.
- The step that passes on a duplicate's keepers gives them all to the kept town, and someone who keeps both has the kept town's hostel name. That a merge takes that step is only tested.

### What's checked on every change, but not proved
The rules in src/rules/ are checked as each change is made, and a change that breaks one isn't saved. These are the ones that aren't also proved.
- A new path joins two listed towns, so never a duplicate, and isn't also saved in the other direction.
- A town's new name can be seen, and is no other town's. Only its kept town takes a duplicate's.
- A walk isn't sent if its walker would then have over 1,000 stamps waiting.

### What's only tested
Everything else is only tested, including:
- that a merge does what the volunteer was shown, and is refused, changing nothing, if that's out of date or makes a close loop;
- that a change from any other out-of-date screen is refused, and that a credential's title and history are safe before it's certified;
- that a disabled walker's walks leave the lists and can't be answered for, and that a keeper can change a "no record";
- that Undo puts a stamp back in its place, and that a stamp keeps its mark when it's moved or put back;
- the date that's suggested for a stamp, and which towns and people are offered;
- that a walk needs a leg on foot to be sent, and that counting a disputed day needs a reason;
- the limits on stamps, which characters are invisible, the mail and the wording of refusals;
- races, lost replies and crashes.

Nothing is proved of what an earlier build saved, and no test opens an earlier build's data folder. A new build does check that the saved certificates are numbered from 1 to their count, and won't start otherwise.

## Known limits
People:
- Nothing notices a person who has two accounts.
- Volunteers are trusted with the paths. One can change a path or merge a town that their own waiting walk uses, and the colleague who grants it isn't told.
- A person's name, a walk's title or a hostel's name can be invisible.

Distances:
- The main Caminos' lengths are approximate, and need checking.
- Ground that's entered twice is only noticed as a close loop, and "Separate ways" is taken on trust. So the same ground can count twice if its two lengths are over a tenth apart, or if two routes share only part of it or each have towns of their own.
- Only the shortest other route is tried for a close loop, so a longer one, or another that's left after an answer or a removal, is missed. So is a loop that's already saved, until a length in it changes or a merge moves one of its paths.
- Tied routes are settled one at a time, so several ties may not give the least possible total.
- Hyphens make another town's name, so "Saint Jean Pied de Port" isn't Saint-Jean-Pied-de-Port.

The desk:
- A certificate covers every date between its ends. That matters for a mistyped year, a Camino in yearly sections, or walking on from a certified arrival.
- "Count this day" and "Leave it out" ignore any ticked ways.
- One hostel's "no record" disputes a stay at another in that town. A day that was counted before a denial needs no reason.
- Lapsed rulings belong to one credential, so a walk that's entered afresh shows none.
- A certified walk's stamps and certificate are final, but what it shows of keepers can still change.

The pages:
- Remove does nothing for ten seconds after the same stamp was removed from another walk.
- On a phone, a long "Stamped at" can push a stamp's buttons off the screen.
- They're built on Stet's pages, which are experimental.

## Working on the code
    stet run --watch                   # serves the app at http://127.0.0.1:8081, and follows edits
    stet prove --thorough              # proves the claims
    stet test --thorough --scripts     # needs Node 22.15 or later, Python 3 and Chromium
    stet accept                        # records the saved types, after they change

AGENTS.md says what to watch for when you change it.
- share/ has the plain types and sums that both the server and the page use. Start with days.stet and walk.stet.
- src/ is the server. network.stet and rebuild.stet turn stamps into days. state.stet has the saved data, rules/ has its rules, and access.stet says who may see what. Most of the other files export what the screens call. Each feature has a .tests file, and helpers/ has what those share.
- site/src/ is the page. It uses Stet's data table, combobox, tabs, dialog, menus, toasts, sortable list and zoomable frame. A walk's days are a plain list and not a data table, since each holds stamps and forms, and they have only one order. A town or a person is chosen with a plain combobox and not a SearchableSelect, which refuses a whole name that's typed with other spaces or accents.

The code uses the words above, but a few older names are saved or sent, and have to stay. `Path.way` is a path's Camino, and the `ways` of `left_out_in_part` are legs. A request says `separate_ways` for separate routes. The queue of `notices` holds mail.

## Putting it online
For a hosting service, run `stet release --verify --target x86_64-linux-gnu` and then `stet deploy docker`, which adds a Dockerfile and out/backup. Ship everything in out/, and give it these settings. `stet doc DEPLOY BACKUPS` has the rest.
- HOST=0.0.0.0 serves other machines, and PORT is 8080 by default. HOSTS lists the names that people call it by, separated by commas, such as notes.example.com or a router's nas.lan or nas.fritz.box. The server refuses any other, apart from an address or a local name such as localhost.
- STET_BEHIND_PROXY=https says that a proxy in front of it handles TLS. With no proxy, as on a local network, set it to `none`. Passwords and cookies then travel unencrypted.
- DATA is the folder that it saves in, which has to be on a disk that lasts. After the first start, set DATA_THERE=1, so that it won't start empty if that disk is missing. Back it up with `out/backup --from FOLDER --to NEW_FOLDER`, and never with cp.
- ADMIN_EMAIL and ADMIN_PASSWORD add an admin. Admins give out roles, and can demote or disable each other. Use an address that's yours, since its mail can reset the password. If no admin can sign in, a new address adds another.
- SMTP is the mail relay's HOST:PORT, and SMTP_LOGIN is user:password@HOST if it needs a login. MAIL_FROM is the sender's address, and SITE_URL is where a mail's links lead. Without mail the server starts, but nobody can join.
