# Pilgrim Desk

A certificate desk for the Camino de Santiago. Walkers type in their dated stamps, and mark any that they reached by a ride. The app rebuilds the route, adds up what was done on foot and flags the doubtful days. Hostel keepers vouch for the stays at each end of those days. A volunteer then counts each one or leaves out some or all of it, and grants a certificate to print, which names the breaks in the walk, or sends the walk back with what's missing. NOTES.md has the rules.

## Starting it

    ADMIN_EMAIL=you@example.com ADMIN_PASSWORD=a-long-password stet run --watch

Open http://127.0.0.1:8081 and sign in as that admin. Under Paths, enter your towns and paths, or load the main Caminos, whose lengths are approximate and need checking. If a town has been entered twice, merge one into the other under Towns, which can't be undone. Invite volunteers and keepers under People, and give keepers their towns under Keepers. Walkers join by themselves, with a mailed code, and `stet run` prints its mail. Admins give out roles, and can demote or disable each other.

Volunteers are trusted with the paths. One can change a path or merge a town that their own waiting walk uses, and the colleague who grants it isn't told.

    stet prove --thorough              # proves the claims
    stet test --thorough --scripts     # needs Node 22.15 or later, Python 3 and Chromium
    stet accept                        # records the saved types, after they change

## Limits on counting ground once
The map can't tell a variant from one way that's been entered twice, as when a town is added along a path. So when a path is added or its length changes, the app takes the loop that it makes with the shortest other way. If that loop's longest path differs from the rest by no more than a tenth of its own length, the volunteer is asked whether they're the same ground. That goes only by lengths, and it doesn't notice:
- ground that's entered twice with lengths over a tenth apart;
- two ways that share only part of their ground, or that each have towns of their own, so that no one path is about half of the loop;
- a loop by any longer way than the shortest, or another that's left after an answer or a removal;
- a loop that's already saved, until a length in it changes or a merge moves one of its paths.

"Separate ways" is taken on trust, and is asked again whenever one of those lengths changes. A merge doesn't ask, but is refused. To keep both ways, remove the path that it names, merge, and add that path to the kept town.

Where routes tie, each tie is settled in turn by the route with the least that's new. Several ties together may still not give the least possible total.

## What's proved, and what's tested
Proved, for any stamps and paths:
- The search is given each saved path, both ways and at its saved length, and nothing else.
- A way is a ride just if its stamp is marked and follows one in another town. A ride has no route, and earns nothing whatever the rulings.
- Any other route from one stamp to the next is a real one, and no other is shorter. There's said to be no path only if there's none. Noticing and breaking ties is only tested.
- The days are in order of date, and stamps of one date keep their order. Each stamp gives just one leg, which starts where the last one ended.
- A day is doubtful just when NOTES.md says so, including after dates with no stamps. Whatever the dates and the rides, over 60 km on foot from one stamp to the next is doubtful, and so is over 40 km between two of one date, or in the rest of a day after a ride. The stays picked for keepers are at each end of a doubtful day, or of its ways on foot if it has a ride.
- A way is only left out by a ruling on that very day, which leaves out the whole day or names that way. A day's only ruling is followed.
- No saved path is credited twice, in either direction, though two paths may lie on the same ground. What's credited is just what lies on the ways on foot that aren't left out, and the distance is the sum of those paths.
- The stamps that are picked as a walk's ends on foot are where its first walked way begins and its last one ends, and there are none only if nothing was walked. No credited day is outside them.
- The breaks that are found are just the places where a walked way doesn't begin in the town where the last ended, in order. That the page and the certificate word them rightly is only tested.
- If a keeper has no record of a stamp that's in a walk, that stay is among those found for the walk, and among those picked for the stamp's day. That the page shows it is only tested.
- A loop that's asked about is close, and goes by a shortest other way. The function that saves a path unasked refuses just when such a loop is found, and none is found only if the length is unchanged, there's no other way, or a shortest one isn't close. That every tied way is tried, and that each mutation uses that function, is only tested.
- A choice is only saved for the loop that came with it, and changes no path but the one entered and, on the same ground, the longest.
- A merge gives the kept town the duplicate's path to each town that it had none to, and changes no path but the duplicate's. It gives it the duplicate's keepers, and someone who keeps both has the kept town's hostel name. Of a keeper's answers in both, a "no record" prevails, and otherwise the kept town's. The function that does it changes no town's name or position, and no credential. That it does what the volunteer was shown, and is refused if that's out of date or makes a close loop, is only tested.
- Reading stamps through the merges changes only the town of each one that's in a duplicate, to its kept town. That every screen reads them so, and that a certified walk is shown in the towns that it was granted with, is only tested.

Proved, for every mutation, and also checked on every change:
- A new certificate is for the walk that its stamps make in their kept towns, on the saved paths, and has that walk's distance, its ends on foot and all of its breaks.
- It isn't granted until every doubtful day has a ruling, or if it shares a date with another of its walker's.
- It has the names on its walker's and its volunteer's accounts, and the time of the grant.
- It takes the next number, and the count of certificates changes with nothing else.
- A certified credential never changes, down to its breaks and its stamps' marks, and isn't deleted.
- Only its walker changes a credential's stamps or their marks, and never while it's at the desk.
- Only a volunteer other than its walker rules on a day, sends a credential back or certifies it, and it's never sent back without an explanation.
- Nobody rules on, sends back or certifies a disabled walker's credential.
- A new ruling is on a doubtful day, is the only one for its date, and has a reason if it leaves anything out. Any ways that it names are that day's, and on foot. That the day has several is only tested.
- A keeper answers only for other people's stays, in their own towns. The only other way that an answer is written is by a merge, which copies it unchanged from the duplicate to the kept town.
- Only a volunteer changes a name, or the towns, paths and keepers, or merges towns, and no town is removed.
- A merge leaves no path to its duplicate. Every "no record" is still there, and each in the duplicate is now in the kept town.
- A merge is never undone, and a duplicate is never merged again or merged into. It only follows its kept town.

It's also proved that no mutation can give two certificates the same number, and that the function that draws one up only gives it the name, distance, towns, dates and breaks that came with the request as what the volunteer saw. That the page sends what it showed is only tested.

No rule guards a credential's title or history until it's certified, or makes its revision go up, which is how a stale screen is noticed.

Those proofs are about this build's changes, and say nothing of what an earlier one saved. No test in the project opens an earlier build's data folder, so try that by hand when a saved type changes. A new build does check as it starts that the saved certificates are numbered from 1 to their count, and won't start otherwise. The proofs take the store on trust, and don't cover a call that panics, which saves nothing. Nor do they say that a fair request is accepted. That's tested, also by taking generated walks through the server beside a plain model.

Checked on every change, which isn't saved otherwise, but not proved: a new path joins two listed towns, so never a duplicate, and isn't also saved the other way round. A town's new name isn't blank to look at, or another's, and only its kept town takes a duplicate's. A walk isn't sent if its walker would then have over 1,000 stamps waiting.

Only three functions and the store's rules can look inside a saved credential. It's proved that one gives it only to its walker, that the volunteers' never gives a draft, and that the keepers' gives only stays in their own towns. Looking up a stranger's walk, or a draft at the desk, is proved to get the same refusal as for no walk at all. That no reply gives away a draft in another way, or the rest of a walk to a keeper, is only tested.

Everything else is only tested, including what the pages show, that a disabled walker's walks leave the lists and can't be answered for, that a keeper can change a denial, that a mark stays with a stamp that's moved or put back, that a walk needs a way on foot to be sent, that a refused merge changes nothing, which characters are invisible, the limits on stamps, the reason that a disputed day needs, the mail, the wording of refusals, other stale screens, races, lost replies and crashes.

## Reading the code
- share/ has the plain types and sums that both sides use. Start with days.stet and walk.stet.
- src/network.stet and src/rebuild.stet turn stamps into days. src/state.stet has the saved data, src/rules.stet, src/fair_grants.stet and src/fair_merges.stet its rules, and src/access.stet who may see what. Most of the other files in src/ export what the screens call.
- site/src/ is the page. It uses Stet's data table, combobox, tabs, dialog, menus, toasts, sortable list and zoomable frame. A walk's days are a plain list and not a data table, since each holds stamps and forms, and they have only one order.

## Putting it online
Stet's pages are experimental.

For a hosting service, run `stet release --verify --target x86_64-linux-gnu` and then `stet deploy docker`, which adds a Dockerfile and out/backup. Ship everything in out/, and give it these settings. `stet doc DEPLOY BACKUPS` has the rest.
- HOST=0.0.0.0 serves other machines, and PORT is 8080 by default. HOSTS lists the names that people call it by, separated by commas, such as notes.example.com or a router's nas.lan or nas.fritz.box. The server refuses any other, apart from an address or a local name such as localhost.
- STET_BEHIND_PROXY=https says that a proxy in front of it handles TLS. With no proxy, as on a local network, set it to `none`. Passwords and cookies then travel unencrypted.
- DATA is the folder that it saves in, which has to be on a disk that lasts. After the first start, set DATA_THERE=1, so that it won't start empty if that disk is missing. Back it up with `out/backup --from FOLDER --to NEW_FOLDER`, and never with cp.
- ADMIN_EMAIL and ADMIN_PASSWORD add an admin. Use an address that's yours, since its mail can reset the password. If no admin can sign in, a new address adds another.
- SMTP is the mail relay's HOST:PORT, and SMTP_LOGIN is user:password@HOST if it needs a login. MAIL_FROM is the sender's address, and SITE_URL is where a mail's links lead. Without mail the server starts, but nobody can join.
