# Notes
README.md explains the words that these rules use.

## Open questions
None.

## Rules that always hold
Who may see and do what:
- Anyone who joins is a **walker**. They see the map and their own credentials, and only they can change their stamps, or mark one as reached by a ride.
- Nobody else sees a credential while it's a draft, not even a volunteer.
- A **keeper** is someone whom a volunteer has appointed to a town. They're shown the walker's name and the date of each stay there that's doubtful or that they've denied, and nothing else of the walk.
- A keeper vouches only for stays in their own towns, and never for their own.
- Only a **volunteer** changes the towns, paths and keepers, merges towns, rules on a doubtful day, sends a credential back or grants a certificate. None decides anything about their own credential.
- An **admin** is a volunteer who also gives out roles.
- A disabled walker's waiting walks are set aside. Nobody can rule on them, answer for them, send them back or certify them.

The walk:
- Where the stamps fit several routes, the shortest is credited.
- No stretch of path counts twice within a certificate, in either direction.
- A ride never earns a kilometer, whatever a volunteer rules.
- Undo puts a removed stamp where it would be if it had never been removed, whatever any tab has added meanwhile. A credential remembers its latest 400 removals, and refuses to undo an earlier one.

The desk:
- A day that's implausibly fast on foot always goes to a person: no certificate is granted until a volunteer has ruled on every doubtful day.
- Whoever grants a certificate is shown each lapsed ruling that left anything out, until it holds again or its date is ruled on anew. Those are just above the Grant button, in order of date. Each has its date, who ruled and why, and the legs on foot that were left out, in the towns that were ruled on, even if one has since been merged. None blocks the grant, or reaches a keeper or a certificate.
- A credential is never sent back without an explanation.

Certificates:
- A new certificate sets out from the town and date where the first walked leg begins, and reaches those where the last one ends. It records every break between them.
- Once it's granted, neither it nor its stamps ever change, even if the paths do or its towns are merged. It can't be corrected or revoked.
- Nobody gets two certificates for the same day.
- Certificates are numbered from 1 as they're granted, and no two have the same number.
- A certificate has the name that its walker's account had when it was granted, which is the one that the volunteer saw.

Towns and paths:
- A form never passes off a listed town or person as missing because of spaces or a long list. Case, accents and extra spaces make no difference to what it offers. It lists up to 100, and if more match, it says how many, and that typing finds them.
- A path that makes a close loop is never saved unasked.
- A refused merge changes nothing. After a merge, no path leads to the duplicate, and no keeper's "no record" is lost.
- A merge is never undone, and a duplicate can't take part in another.

## Other rules that people will notice
Stamps:
- A stamp's date can't be later than today in Spain, or before 1950. A stamp is refused if the last one on its date has the same town and place.
- The date that's suggested is the day after the last stamp, but never later than today in Spain, or today on an empty walk. It keeps up while the page is open, and never replaces a date that the walker has entered.
- Typing a town's or a person's whole name chooses it, and anything less has to be picked from the list.
- Stamps of one date can be dragged into order.
- A stamp can be marked as it's added or later, and unmarked. A mark that makes no ride still shows.
- A walker can have 50 credentials of 400 stamps, and send each to the desk 20 times.

Routes and days:
- A leg between two different towns is *on foot* unless it's a ride, even if no path joins them. Going back over a stretch is walked too.
- Where shortest routes tie, every leg of the walk that has just one is taken first, whether it's earlier or later. Tied legs are then settled in order, each by the route with the least that's new. Legs that are left out take part, and rides don't.
- A day runs from the last stamp of the date before it to its own last stamp. Its pace includes stretches that aren't credited again.
- A day is doubtful if it's too fast, which is more than 40 km. Dates with no stamps allow 40 km each, but two stamps of one date are never allowed more than 40 km between them.
- A day is also doubtful if no path joins the towns of a leg on foot, which earns nothing for that jump, or if it follows dates with no stamps and over 60 km without one.
- A ride is no part of a day's distance or pace, and raises no doubt, whatever the paths. Dates with no stamps before it allow nothing extra after it. Ground that's both ridden and walked is credited once, for the walking.

What a walk shows:
- Its title and the lists have the towns and dates that its certificate would. A doubtful day counts there, and in the running total, until it's left out. If nothing is walked, the first and last stamps are shown.
- Its page lists every break, in order. Its certificate names the first three, and says how many more there are.
- Each ride is shown in its day. The map draws it as a straight dashed line, if both of its towns have a position.
- Once it's certified, it's shown with its certificate's own towns, dates and breaks, even if a town has been renamed, or an older certificate runs to a stamp that wasn't reached on foot. One that was granted before breaks were recorded shows none.
- A certificate is dated with the day in Spain on which it was granted, wherever it's read. None of its dates is split across lines.

The desk:
- Taking a credential back makes it a private draft again. Volunteers can still see one that they've sent back, with its later changes, until its walker deletes it.
- A walk can't be sent or certified if its shown dates include one that its walker has a certificate for. So a bus trip that leads away from a certified day has to be marked as a ride, or have its first stamp removed.
- Any distance above zero can be certified. A keeper's word is only evidence, so a volunteer needn't wait for it or follow it.
- On a doubtful day with several legs on foot, a volunteer can choose one or more to leave out, and count the rest. That settles the day, however fast the rest is. Choosing them all earns the same as leaving out the day.
- The walker sees the desk's reasons, the legs that were left out, and keepers' notes.
- An explanation, a reason or a town's name with nothing visible in it is refused as blank.
- A day that's too large to rule on, with hundreds of stamps far apart, has to be sent back.
- A ruling lapses with any change to the stamps, their marks or the paths, or any merge, that alters its day. Another day's stamp can do that by settling a tie. The ruling holds again if the day is put back as it was.
- A ruling or a grant is refused if the evidence has changed since the volunteer saw it. So is a grant whose name, distance, towns, dates, lapsed rulings or breaks have, even a break past the third.

Keepers:
- They can answer, or change their answer, while the credential is at the desk.
- An answer belongs to the walker's account, the town and the date, so it survives a rename, and shows on any credential in which that stay is in doubt. A "no record" shows on any that has that stamp, but doesn't make the day doubtful.
- Their own "no record" stays on their list, and can be changed, while any waiting walk has that stamp and they still keep the town. If they then vouch for a stay that isn't in doubt, it leaves the list.
- Appointing a keeper to the same town again corrects their hostel's name. An answer keeps the name that it was given under.
- They're mailed ten minutes after a credential needs them, once for all that came meanwhile. That's when it's sent with a stay that they haven't answered, or when an appointment, a changed path, a merge or an enabled walker gives them one. Walkers are mailed when the desk answers.

Accounts:
- Disabling someone ends their appointments as a keeper, though their answers stay. Only their waiting walks leave the desk's lists, its count and the keepers' lists. A volunteer's link to one still opens it, and says why. Enabling them brings those walks back as they were.
- Withdrawing an invitation removes the person and their appointments, and ends their link.

Towns and paths:
- Two towns have one path at most, so a variant needs a town of its own.
- Towns' names have to differ by more than case, accents, repeated spaces and invisible characters. A saved name that doesn't can stay, even when its town's position is changed.
- A close loop is looked for when a path is added or its length changes, even if it was answered before. If several other routes are equally short, it's enough that one makes a close loop.
- "The same ground" saves the change and drops the loop's longest path, both or neither. If that's the path that was entered, a new one isn't added, and a changed one is removed. Where it's as long as another, it's the one that goes.
- "Separate ways" keeps every path, and each is credited. Either choice is refused if the loop's towns or lengths, or the path that was entered, have changed since it was shown.
- A map names as many towns as fit, at a readable size whatever the window's width. The Paths page starts with the town where most Caminos meet, and always names it if it has a position. On the main Caminos, that's Santiago de Compostela.

Merges:
- A volunteer first sees which of the duplicate's paths will move or go, and that the merge can't be undone. It's refused if either town's name, position or paths have changed since, and they're then shown it afresh.
- It's also refused if a moved path would make a close loop with the paths as the merge would leave them, even one that was answered "Separate ways" before. The refusal names that path. To keep both routes, remove it, merge, and add it to the kept town.
- The duplicate leaves the lists of towns and the Paths map, and typing its name wherever a town is chosen offers the kept town. A kept town can be merged in its turn, and takes its duplicates with it.
- Two stamps that a merge makes alike both stay.
- A certified walk shows its stamps, days and map in the towns that they had when it was granted. In a duplicate, it shows the keepers' answers as they were at the merge.
- All of the duplicate's answers pass to the kept town, each with its own note and hostel. A keeper isn't mailed again about a stay that they were asked about in the duplicate.
- On a page that was opened before the merge, a stamp that's added to the duplicate, or put back, is one in the kept town. Any other change that names the duplicate is refused.
