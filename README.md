# Pilgrim Desk

A certificate desk for the Camino de Santiago. Walkers type in their dated stamps, and mark any that they reached by a ride. The app rebuilds the route, adds up what was done on foot and flags the doubtful days. Hostel keepers vouch for the stays at each end of those days. A volunteer then counts each one or leaves out some or all of it, and grants a certificate to print, which names the breaks in the walk, or sends the walk back with what's missing. NOTES.md has the rules.

## Starting it

    ADMIN_EMAIL=you@example.com ADMIN_PASSWORD=a-long-password stet run --watch

Open http://127.0.0.1:8081 and sign in as that admin. Under Paths, enter your towns and paths, or load the main Caminos, whose lengths are approximate and need checking. If a town has been entered twice, merge one into the other under Towns, which can't be undone. Invite volunteers and keepers under People, and give keepers their towns under Keepers. Walkers join by themselves, with a mailed code, and `stet run` prints its mail. Admins give out roles, and can demote or disable each other.

Volunteers are trusted with the paths. One can change a path or merge a town that their own waiting walk uses, and the colleague who grants it isn't told.

A ruling lapses when its day changes. If it left anything out, whoever grants the walk is shown it, with its reason. That record belongs to the one credential, so a walk that's entered afresh has none.

    stet prove --thorough              # proves the claims
    stet test --thorough --scripts     # needs Node 22.15 or later, Python 3 and Chromium
    stet accept                        # records the saved types, after they change

## Limits on counting ground once
The map can't tell a variant from one way that's been entered twice, as when a town is added along a path. So when a path is added or its length changes, the app takes the loop that it makes with the shortest other way. If that loop's longest path differs from the rest by no more than a tenth of its own length, the volunteer is asked whether they're the same ground. That goes only by lengths, and it doesn't notice:
- ground that's entered twice with lengths over a tenth apart;
- two ways that share only part of their ground, or that each have towns of their own, so that no one path is about half of the loop;
- a loop by any longer way than the shortest, or another that's left after an answer or a removal;
- a loop that's already saved, until a length in it changes or a merge moves one of its paths.

"Separate ways" is taken on trust, and is asked again whenever one of those lengths changes. A merge doesn't ask, but is refused. To keep both ways, remove the path that it names, merge, and add that path to the kept town.

Where routes tie, each tie is settled in turn by the route with the least that's new. Several ties together may still not give the least possible total.

## What's proved, and what's tested
A *way* goes from one stamp to the next, and it's *walked* if it's on foot, follows known paths and isn't left out. NOTES.md explains the other terms.

These gaps apply to every rule below:
- The proofs are about what the server works out and saves. What the pages show and print is only tested.
- A walker, a keeper or a volunteer means one account. Nothing notices a person who has two.
- The proofs say what can't be saved, and not that a fair request is accepted. That's tested, also by comparing generated walks with a plain model.
- They trust Stet's store, and don't cover a request that panics, which saves nothing.

### Proved of how a walk is worked out
This holds for any stamps and paths.
- Routes use just the saved paths, in either direction and at their saved lengths.
- The days are in order of date, and stamps of one date keep their order. Each stamp gives one way, which starts where the last one ended.
- A stamp in a duplicate town is read as one in the kept town, and nothing else about it changes. That every screen reads it so, and that a certified walk keeps the towns that it was granted with, is only tested.
- A way is a ride just if its stamp is marked and follows one in another town. A ride earns nothing, whatever the rulings.
- Any other way takes a real route, and none is shorter. There's said to be no path only if there's none. Noticing and breaking ties is only tested.
- A day is doubtful just when NOTES.md says so. Whatever the dates and the rides, that includes over 60 km on foot between two stamps, over 40 km between two of one date, and over 40 km in the rest of a day after a ride.
- A way is left out only by a ruling on its own day, for the whole day or for that way. That ruling is followed.
- The distance is the sum of the paths on the walked ways. No path counts twice, in either direction, though two paths may lie on the same ground.
- A walk starts where its first walked way begins, and ends where its last one does. No credited day is outside those dates.
- It has a break just where a walked way doesn't begin in the town where the last one ended, and the breaks are in order.
- The stays in doubt are at each end of a doubtful day, or of its ways on foot if it has a ride. That their keepers are then asked is only tested.
- A keeper's "no record" of a stamp is in the evidence for any walk that has that stamp, and for its day.

### Proved of every change that's saved
These are also checked as each change is made.

Certificates:
- A new certificate has the distance, the start, the end and all the breaks that its stamps give on the saved paths.
- It isn't granted until every doubtful day has a ruling, or if it shares a date with another of its walker's.
- It has the names on its walker's and its volunteer's accounts, and the time of the grant.
- It takes the next number, and the count of certificates changes with nothing else.
- A certified credential never changes, down to its breaks and its stamps' marks, and isn't deleted.

Who can do what:
- Only its walker changes a credential's stamps or their marks, and never while it's at the desk. A merge can still change the town that a stamp counts for, until it's certified.
- Only a volunteer other than its walker rules on a day, sends a credential back or certifies it. Nobody does while the walker is disabled.
- A credential is never sent back without an explanation.
- A new ruling is on a doubtful day, is the only one for its date, and has a reason if it leaves anything out. Any ways that it names are that day's, and on foot. That the day has several is only tested.
- A ruling stays with its credential, even once it has lapsed, until its date is ruled on anew.
- A keeper answers only for other people's stays, in their own towns. Nothing else writes an answer, except that a merge copies one unchanged to the kept town.
- Only a volunteer changes a person's name, or the towns, paths and keepers, or merges towns. No town is removed.

Merges:
- A merge leaves no path to its duplicate. No "no record" is lost, and each in the duplicate is now in the kept town.
- A merge is never undone, and a duplicate takes no part in another, except to follow its kept town.

### Also proved
- No two certificates get the same number.
- A certificate has the name, distance, towns, dates and breaks that the page sent as what the volunteer saw. That the page sends what it showed is only tested.
- The lapsed rulings that are listed for the desk are just those that left something out of a day that the walk no longer has, in order of date. A certificate is only granted if the page sent the date of each as one that the volunteer saw. That the page shows them, with their towns and reasons, is only tested.
- A merge gives the kept town the duplicate's path to each town that it had none to. It changes no other path, no town's name or position, and no credential. Of a keeper's answers in both towns, a "no record" prevails, and otherwise the kept town's.
- The step that passes on a duplicate's keepers gives them all to the kept town, and someone who keeps both has the kept town's hostel name. That a merge takes that step is only tested.
- The search for a close loop only finds one that's close and goes by a shortest other way. It finds none only if there's no other way, or a shortest one isn't close. That it tries every tied way, and that it's run on each new, changed or moved path, is only tested. So "a close loop is never saved unasked" isn't proved.
- A volunteer's answer about a loop is only saved if the loop that the page sent with it is still the one that's found. It changes just the path that they entered and, for the same ground, the longest.
- There are only three ways for a request to read a credential. A walker's gives only their own, a volunteer's never gives a draft, and a keeper's gives only stays in their own towns. Looking up a stranger's walk, or a draft at the desk, gets the same refusal as for no walk at all. That no reply then gives away a draft, or the rest of a walk to a keeper, is only tested.

### Checked on every change, but not proved
A change that breaks one of these isn't saved.
- A new path joins two listed towns, so never a duplicate, and isn't also saved the other way round.
- A town's new name can be seen, and is no other town's. Only its kept town takes a duplicate's.
- A walk isn't sent if its walker would then have over 1,000 stamps waiting.

### Only tested
Everything else is only tested, including:
- that a merge does what the volunteer was shown, and is refused, changing nothing, if that's out of date or makes a close loop;
- that a change from any other out-of-date screen is refused, and that a credential's title and history are safe before it's certified;
- that a disabled walker's walks leave the lists and can't be answered for, and that a keeper can change a "no record";
- that Undo puts a stamp back in its place, and that a stamp keeps its mark when it's moved or put back;
- the date that's suggested for a stamp, and which towns and people are offered;
- that a walk needs a way on foot to be sent, and that counting a disputed day needs a reason;
- the limits on stamps, which characters are invisible, the mail and the wording of refusals;
- races, lost replies and crashes.

Nothing is proved of what an earlier build saved, and no test opens an earlier build's data folder. So try that by hand when a saved type changes. A new build does check that the saved certificates are numbered from 1 to their count, and won't start otherwise.

## Reading the code
- share/ has the plain types and sums that both sides use. Start with days.stet and walk.stet.
- src/network.stet and src/rebuild.stet turn stamps into days. src/state.stet has the saved data, src/rules/ its rules, and src/access.stet who may see what. Most of the other files in src/ export what the screens call.
- site/src/ is the page. It uses Stet's data table, combobox, tabs, dialog, menus, toasts, sortable list and zoomable frame. A walk's days are a plain list and not a data table, since each holds stamps and forms, and they have only one order. A town or a person is chosen with a plain combobox and not a SearchableSelect, which refuses a whole name that's typed with other spaces or accents.

## Putting it online
Stet's pages are experimental.

For a hosting service, run `stet release --verify --target x86_64-linux-gnu` and then `stet deploy docker`, which adds a Dockerfile and out/backup. Ship everything in out/, and give it these settings. `stet doc DEPLOY BACKUPS` has the rest.
- HOST=0.0.0.0 serves other machines, and PORT is 8080 by default. HOSTS lists the names that people call it by, separated by commas, such as notes.example.com or a router's nas.lan or nas.fritz.box. The server refuses any other, apart from an address or a local name such as localhost.
- STET_BEHIND_PROXY=https says that a proxy in front of it handles TLS. With no proxy, as on a local network, set it to `none`. Passwords and cookies then travel unencrypted.
- DATA is the folder that it saves in, which has to be on a disk that lasts. After the first start, set DATA_THERE=1, so that it won't start empty if that disk is missing. Back it up with `out/backup --from FOLDER --to NEW_FOLDER`, and never with cp.
- ADMIN_EMAIL and ADMIN_PASSWORD add an admin. Use an address that's yours, since its mail can reset the password. If no admin can sign in, a new address adds another.
- SMTP is the mail relay's HOST:PORT, and SMTP_LOGIN is user:password@HOST if it needs a login. MAIL_FROM is the sender's address, and SITE_URL is where a mail's links lead. Without mail the server starts, but nobody can join.
