# Notes

## Open questions
None.

## Rules that always hold
Who may see and do what:
- Anyone who joins is a **walker**. They see the map and their own credentials, and only they can change their stamps, or mark one as reached by a ride.
- Nobody else sees a credential while it's a draft, not even a volunteer.
- A **keeper** is someone whom a volunteer has appointed to a town. They're shown the walker's name and the date of each stay there that's doubtful or that they've denied, and nothing else of the walk, not even its rides.
- A keeper vouches only for stays in their own towns, and never for their own.
- Only a **volunteer** changes the towns, paths and keepers, merges towns, rules on a doubtful day, sends a credential back or grants a certificate.
- No volunteer decides anything about their own credential.
- An **admin** is a volunteer who also gives out roles.

The walk:
- Removing stamps and undoing that never changes their order, whatever is added meanwhile.
- Where the stamps fit several routes, the shortest is credited.
- No stretch of path counts twice within a certificate, in either direction. Someone who walks the same way on other dates gets another.
- A ride never earns a kilometer, whatever a volunteer rules.
- A day that's implausibly fast on foot always goes to a person, whatever rides it has: no certificate is granted until a volunteer has ruled on every doubtful day.
- Whoever grants a certificate is shown each lapsed ruling that left out part of that walk, unless its date has been ruled on since.
- A new certificate names as its start and end only stamps that the walker set out from and arrived at on foot, by ways that count. It records every break between them.
- Once a certificate is granted, neither it nor its stamps ever change, even if the paths do or its towns are merged. That includes its breaks and its stamps' marks. It can't be corrected or revoked.
- No certificate is granted to a disabled walker.
- Nobody gets two certificates for the same day.
- Certificates are numbered from 1 as they're granted, and no two have the same number.
- A certificate has the name that its walker's account had when it was granted, which is the one that the volunteer saw.
- A credential is never sent back without an explanation.

The paths:
- A form never passes off a listed town as missing because of extra spaces or a long list.
- A path that makes a *close loop* is never saved unasked. That's a loop with a shortest other way between its towns, whose longest path differs from the rest by no more than a tenth of that longest path.

Merging a *duplicate* town into a *kept* one:
- A refused merge changes nothing.
- After a merge, no path leads to the duplicate.
- A merge never loses a keeper's "no record".
- A merge is never undone, and a duplicate can't take part in another.

## Other rules that people will notice
Routes and days:
- Stamps go in order of date. Those of one date stay in the order that the walker gives, and can be dragged.
- Undo puts a removed stamp where it would be if it had never been removed, so ahead of any that were added to its date since, from any tab. A credential remembers the places of its latest 400 removals, and refuses to undo an earlier one.
- Where shortest routes tie, every way of the walk that has just one counts as walked, whether it's earlier or later. Tied ways are then settled in order, each by the route with the least that's new. Ways that are left out take part, and rides don't.
- More than 40 km in a day is too fast. Cyclists and horse riders have no limit of their own.
- A day runs from the last stamp of the date before it to its own last stamp. Its pace includes stretches that aren't credited again.
- Dates with no stamps allow 40 km each, but two stamps of one date are never allowed more than 40 km between them.
- A day is also doubtful if no path joins the towns of a way on foot, which earns nothing for that jump, or if it follows dates with no stamps and over 60 km without one.
- A stamp's date can't be later than today in Spain, or before 1950. The same stamp can't be entered twice in a row.
- The date that's suggested for a stamp is the day after the last one, but never later than today in Spain, or today on an empty walk. It keeps up while the page is open, and never replaces a date that the walker has entered.
- A walker can have 50 credentials of 400 stamps, and send each to the desk 20 times. They can have 1,000 stamps waiting there at once.

Rides:
- A walker can mark a stamp as reached by a ride, as they add it or later, and take the mark off, whenever they can change their stamps. The mark stays with a stamp that's dragged, or removed and put back.
- The way to a marked stamp is a *ride*, and an unmarked way between two different towns is *on foot*, even if no path joins them. A mark still shows, but has no effect, while its stamp is the first or is in the same town as the one before.
- A ride is no part of a day's distance or pace, and raises no doubt, whatever the paths. Dates with no stamps before it allow nothing extra after it. Ground that's both ridden and walked is credited once, for the walking.
- The walker and the desk see each ride in its day. The map draws it as a straight dashed line, if both of its towns have a position.

Where a walk starts, breaks and ends:
- The way from one stamp to the next is *walked* if it's on foot, known paths join its towns, and it isn't left out, by itself or with its day. Going back over a stretch is walked too.
- A certificate sets out from the town and date of the stamp where the first walked way begins, and reaches those of the stamp where the last one ends.
- The same towns and dates are shown under a walk's title and in the lists. A doubtful day counts there until it's left out. If nothing is walked, the first and last stamps are shown.
- There's a *break* wherever a walked way begins in another town than the one where the last ended, whatever the cause. A walk's page lists them all, in order. A certificate names the first three, and says how many more there are.
- A certified walk is shown with its certificate's own towns, dates and breaks, even if a town has been renamed, or the certificate runs to a stamp that wasn't reached on foot. One that was granted before breaks were recorded shows none.
- A certificate covers every date from its start to its end. A walk whose shown dates include one of those can't be sent or certified, so a bus trip that leads away from a certified day has to be marked as a ride, or have its first stamp removed.

The desk:
- A credential needs a way on foot to be sent. It's locked while it's at the desk, and taking it back makes it a private draft again.
- A certificate is dated with the day in Spain on which it was granted, wherever it's read.
- No date on a certificate is split across lines.
- Any distance above zero can be certified, wherever it ends.
- Volunteers can still see one that they've sent back, with its later changes, until its walker deletes it.
- A doubtful day is in the running total until a volunteer leaves it out. Only a doubtful day can be left out.
- On a doubtful day with several ways on foot, a volunteer can choose one or more to leave out, and count the rest. That settles the day, however fast the rest is. Choosing them all earns the same as leaving out the day.
- Leaving out a day or a way needs a reason, and so does counting a day that a keeper disputes. The walker sees reasons, the ways that were left out, and keepers' notes.
- A day that's too large to rule on, with hundreds of stamps far apart, has to be sent back.
- A ruling lapses if a change to the stamps, their marks or the paths, or a merge, alters that day, as another day's stamp can by settling a tie. It holds again if the day is put back as it was.
- A lapsed ruling that left anything out is shown just above the Grant button, in order of date, until it holds again or its date is ruled on anew. The notice has the date, the ways on foot that were left out, who ruled and why. It names the towns that were ruled on, even one that has since been merged.
- That notice changes no distance, blocks no grant, and never reaches a keeper or a certificate.
- A ruling or a grant is refused if the evidence has changed since the volunteer saw it. So is a grant whose name, distance, towns, dates, notices or breaks have, even a break past the third.
- A volunteer can correct the name on a walker's account before a certificate is granted, but the walker can't.
- A disabled walker's waiting walks are off the desk's list, its count and the keepers' lists, and nobody can rule on them, answer for them or send them back. A volunteer's link to one still opens it, and says why. Enabling the walker brings them back as they were.
- A disabled walker's certified and sent-back walks stay in those lists.

Keepers:
- They're asked about the first and last stop of each doubtful day. If it has a ride, they're asked where its first way on foot begins and its last one ends instead. They can answer or change their answer while the credential is at the desk.
- Their word is evidence. A volunteer always has the last word, and needn't wait for a keeper.
- An answer belongs to the walker's account, the town and the date, so it survives a rename, and shows on any credential in which that stay is in doubt. "No record" shows on any that has that stamp, though it doesn't make the day doubtful.
- Their own "no record" stays on their list, and can be changed, while any waiting walk has that stamp and they still keep the town. If they then vouch for a stay that isn't in doubt, it leaves the list.
- They're mailed ten minutes after a credential needs them, once for all that came meanwhile. That's when it's sent with a stay that they haven't answered, or when an appointment, a changed path, a merge or an enabled walker gives them one. Walkers are mailed when the desk answers.
- Disabling someone ends their appointments. Their answers stay.

Towns and paths:
- Two towns have one path at most, so a variant needs a town of its own. Paths can be walked both ways.
- A close loop is looked for when a path is added or its length changes. If several other ways are equally short, it's enough that one makes a close loop.
- "The same ground" saves the change and drops the loop's longest path, both or neither. If that's the path that was entered, a new one isn't added, and a changed one is removed. Where it's as long as another, it's the one that goes.
- "Separate ways" keeps every path, and each is credited. Either choice is refused if the loop's towns or lengths, or the path that was entered, have changed since it was shown.
- A map names as many towns as fit, at a readable size whatever the window's width. The Paths page starts with the town where most ways meet, which on the main Caminos is Santiago de Compostela, and always names it if it has a position.
- A town can be renamed or merged, but not removed. Names have to differ by more than case, accents, repeated spaces and invisible marks. A saved name that doesn't can stay, even when its town's position is changed.
- Wherever a town or a person is chosen, case, accents and extra spaces make no difference to what's offered. Typing a whole name chooses it, and anything less has to be picked from the list.
- That list has up to 100. If more match, it says how many, and that typing finds them.
- A town's name with nothing visible in it is refused as blank, and so is such an explanation or reason at the desk.

Merges:
- A volunteer merges a town under Towns. They first see which of its paths will move or go, and that it can't be undone. It's refused if either town's name, position or paths have changed since, and they're then shown it afresh.
- The kept town keeps its name and position. The duplicate leaves the lists of towns and the Paths map, and typing its name wherever a town is chosen offers the kept town. Only the kept town can take that name.
- A kept town can be merged in its turn, and takes its duplicates with it.
- The duplicate's paths move to the kept town. One between the two goes, and so does one to a town that the kept town already has a path to.
- A merge is refused if a moved path would make a close loop with the paths as the merge would leave them, even one that was answered "Separate ways" before. The refusal names that path.
- A stamp in the duplicate shows and counts as one in the kept town, with its date, place, order and mark. Two stamps that become alike both stay.
- A certified walk shows its stamps, days and map in the towns that they had when it was granted. In a duplicate, it shows the keepers' answers as they were at the merge.
- The duplicate's keepers and all of its answers pass to the kept town. Someone who keeps both has the kept town's hostel name, though an answer still names the hostel that it was given for.
- If a keeper answered in both for one walker and date, a "no record" prevails, and otherwise the kept town's answer, each with its own note.
- A stay that a keeper was already asked about in the duplicate isn't mailed to them again.
- On a page that was opened before the merge, a stamp that's added to the duplicate, or put back, is one in the kept town. Any other change that names the duplicate is refused.
