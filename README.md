# Pilgrim Desk

A certificate desk for the Camino de Santiago. Walkers type in their dated stamps, and the app rebuilds the route, adds it up and flags the doubtful days. Hostel keepers vouch for the stays at each end of those days. A volunteer then counts each one or leaves it out, and grants a certificate to print, or sends the walk back with what's missing. NOTES.md has the rules.

## Starting it

    ADMIN_EMAIL=you@example.com ADMIN_PASSWORD=a-long-password stet run --watch

Open http://127.0.0.1:8081 and sign in as that admin. Under Paths, enter your towns and paths, or load the main Caminos, whose lengths are approximate and need checking. Invite volunteers and keepers under People, and give keepers their towns under Keepers. Walkers join by themselves, with a mailed code, and `stet run` prints its mail. Admins give out roles, and can demote or disable each other.

    stet prove --thorough              # proves the claims
    stet test --thorough --scripts     # needs Node 22.15 or later, Python 3 and Chromium
    stet accept                        # records the saved types, after they change

## What's proved, and what's tested
Proved, for any stamps and paths:
- The route from one stamp to the next is a real one, and no other is shorter. There's said to be no path only if there's none. Reading the saved paths into that search, and breaking ties, are only tested.
- No stretch is credited twice, in either direction. What's credited is just what was walked on the days that aren't left out. Telling which days those are, and adding the stretches up, are only tested.
- A day is doubtful if it has over 40 km since the day before, or a jump with no path. Sorting the stamps into days, and the doubts about days that follow dates with no stamps, are only tested.
- The stamps that are picked as a walk's ends on foot are where its first walked way begins and its last one ends, and there are none only if nothing was walked. Putting the days in order, telling which are left out, and showing those ends on the screens are only tested.
- The function that draws up a certificate only does so if every doubtful day has a ruling on it.

Proved, for every mutation:
- A certified credential never changes, and isn't deleted.
- Only its walker changes a credential's stamps, and never while it's at the desk.
- Only a volunteer other than its walker rules on a day, sends a credential back or certifies it, and it's never sent back without an explanation.
- A keeper answers only for other people's stays, in their own towns.
- Only a volunteer changes the towns, paths and keepers.

Checked on every change, which isn't saved otherwise, but not proved: no certificate has a doubtful day without a ruling, each is for the distance that its stamps show, each new one names its walk's ends on foot, and no two of a walker's share a date.

Only three functions and the rules can look inside a saved credential. It's proved that one gives it only to its walker, that the volunteers' never gives a draft, and that the keepers' gives only stays in their own towns. That no reply gives away a draft, or the rest of a walk to a keeper, is tested.

Everything else is only tested, including the pages, the mail, the wording of refusals, stale screens, races, lost replies and crashes.

## Reading the code
- share/ has the plain types and sums that both sides use. Start with days.stet and walk.stet.
- src/network.stet and src/rebuild.stet turn stamps into days. src/state.stet has the saved data, src/rules.stet its rules, and src/access.stet who may see what. Most of the other files in src/ export what the screens call.
- site/src/ is the page. It uses Stet's data table, combobox, tabs, dialog, menus, toasts, sortable list and zoomable frame. A walk's days are a plain list and not a data table, since each holds stamps and forms, and they have only one order.

## Putting it online
Stet's pages are experimental.

For a hosting service, run `stet release --verify --target x86_64-linux-gnu` and then `stet deploy docker`, which adds a Dockerfile and out/backup. Ship everything in out/, and give it these settings. `stet doc DEPLOY BACKUPS` has the rest.
- HOST=0.0.0.0 serves other machines, and PORT is 8080 by default. HOSTS lists the names that people call it by, separated by commas, such as notes.example.com or a router's nas.lan or nas.fritz.box. The server refuses any other, apart from an address or a local name such as localhost.
- STET_BEHIND_PROXY=https says that a proxy in front of it handles TLS. With no proxy, as on a local network, set it to `none`. Passwords and cookies then travel unencrypted.
- DATA is the folder that it saves in, which has to be on a disk that lasts. After the first start, set DATA_THERE=1, so that it won't start empty if that disk is missing. Back it up with `out/backup --from FOLDER --to NEW_FOLDER`, and never with cp.
- ADMIN_EMAIL and ADMIN_PASSWORD add an admin. Use an address that's yours, since its mail can reset the password. If no admin can sign in, a new address adds another.
- SMTP is the mail relay's HOST:PORT, and SMTP_LOGIN is user:password@HOST if it needs a login. MAIL_FROM is the sender's address, and SITE_URL is where a mail's links lead. Without mail the server starts, but nobody can join.
