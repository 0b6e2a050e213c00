# Reviews

## 2027-01-09, of b6781d3
Every case starts from the main Caminos. Numbers after towns are days of May 2026.

### What I tried
- **The built server:** strangers and a demoted volunteer, odd dates and ids, two grants racing a take-back, two admins disabling each other, a restart, and a data folder from the first release. I also granted a walk of 400 stamps with 399 rulings, and listed 200 certificates on a map of 280 towns.
- **The page, in scenes:** removing and undoing, odd spellings of towns, decimal commas, half-typed reasons across reloads and walks, a colleague's change under an open path form or merge, a denial during a grant, an invited person joining by themselves, and the largest walk.

All of that held, but for what follows.

### Bugs, worst first
1. **Undo puts a stamp in the wrong place if another has been added to its date, which changes the distance.**
   - Input: in the draft Triacastela 1, Samos 2, remove Samos. Add Sarria on May 2, the date that the form suggests. Then press Undo, which is offered for ten seconds.
   - Right: Triacastela, Samos, Sarria, for 24.9 km, as without the removal. NOTES.md says that "Undo puts a removed one back in its place".
   - Seen: Triacastela, Sarria, Samos, for 32.8 km, with no doubtful day and no warning. It was then certified as 32.8 km, ending in Samos.
2. **A listed town is said not to be listed if a space follows its name.**
   - Input: type "Portomarín " as a stamp's town. A phone's keyboard adds that space after a suggested word.
   - Right: Portomarín is offered, as it is for " Portomarín" or "portomarin". Adding "Portomarín " as a town is refused because it's "already listed".
   - Seen: "No listed towns match.", and the stamp is refused. On an empty walk, the same form says to "skip any that isn't listed". The same happens with "Palas  de Rei", with a merged town's "Finisterre ", and with "Sarria " under Keepers.
3. **Removing a stamp does nothing if the same one has just been removed from another walk.**
   - Input: have two drafts of Sarria 1, Portomarín 2. Remove Sarria from one. Within ten seconds, open the other from My walks, and remove Sarria there.
   - Right: it's removed, as a different stamp would be.
   - Seen: it stays, with no error, while the first walk's "Removed the stamp from Sarria." is still showing.

### For the owner to decide
I saw each of these. None clearly breaks a written rule, but each could hurt someone.
- **A second account gets round every rule about one person.** The volunteer vera, who had a certificate for May 1 to 2, joined again under the same name with another address. She sent the same stamps, and granted that certificate herself. It reads "vera", "Granted by vera", and nothing warned of it.
- **A mistyped year is certified with no doubt, and then blocks ten years for good.** Sarria on May 1, 2016, Portomarín 2, Palas de Rei 3 had no day to review. After the grant, a walk in July 2021 was refused, since the certificate covers every date between. The year shows under the title, but not in the list of days. Someone who walks a Camino in yearly sections is blocked in the same way.
- **Walking on from a certified arrival is refused.** With O Pedrouzo 1, Santiago 2 certified, Santiago 2, Negreira 3 can't be sent, though all of it was walked on May 3. Dropping its first stamp loses the 20.6 km.
- **A certificate can have no visible name.** Someone joined with only U+200E as their name, and got a certificate with a blank to fill in. A volunteer can also save that as a correction. Towns, reasons and explanations refuse it.
- **Hyphens make another town.** "Saint Jean Pied de Port" finds nothing for a stamp, and a volunteer can add it beside Saint-Jean-Pied-de-Port.
- **A disputed day can be certified with no reason,** if it was counted before the keeper answered "no record". The desk does show the denial.
- **The same ground still counts twice if its lengths are over a tenth apart,** as README.md says. Sarria–Ferreiros at 13.1 km and Ferreiros–Portomarín at 11.6 km were saved unasked, and Sarria, Portomarín, Ferreiros, Sarria earned 46.9 km.
- **A volunteer can lengthen a path under their own waiting walk,** as README.md says. One made Sarria–Portomarín 39 km, and a colleague granted 39.0 km without being told. You've accepted this before.
- **A walk that was certified before a merge still shows the duplicate.** That's the open question in NOTES.md.

## 2027-01-09, of b58c29f
A second look at the same code, where the review above didn't go. Its three bugs haven't been fixed. The cases are written in the same way.

### What I tried
- **The built server:** 400 walkers with 7,200 certificates and 800 waiting walks, where the slowest list took 0.2 s. I also killed it during eight streams of grants, cut its data file short, and started a second server on its folder. I had a mail relay defer twelve addresses among good ones, across restarts. I set ADMIN_EMAIL to addresses that were in use, and had a volunteer invite again or withdraw people of a higher rank.
- **The page, in scenes and in Chromium:** a tab left open overnight, the pickers with nothing typed, typing while offline, rows that shift under an open dialog, a keeper's note across a reload, and numbers in a Spanish browser. I also tried a phone's width, the certificate's print layout, and 200 random steps from each of six screens.

All of that held, but for what follows. I found no bug in the server.

### Bugs, worst first
1. **A walk's page that's left open overnight suggests yesterday's date, which can end up on the certificate.**
   - Input: on March 1, 2027, start a walk and add Sarria. Leave the tab open, as on a phone. On March 2, come back to it, and add Portomarín with the date that the form suggests.
   - Right: it suggests March 2, as it does after a reload. That's both today and the day after the last stamp.
   - Seen: it suggests March 1, both for that stamp and for the next. No day was doubtful, and the walk was certified as setting out from Sarria and reaching Portomarín on March 1, which can't be corrected.
2. **The list of towns for a stamp leaves out 13 of the 63, including Santiago and Sarria, and doesn't say so.**
   - Input: on a new walk, click Town, and look down the list without typing.
   - Right: every town is there, or the list says that there are more. The same form tells the walker to "skip any that isn't listed".
   - Seen: it ends at Saint-Jean-Pied-de-Port, after 50 towns. Samos, Santiago de Compostela, Sarria, Triacastela and the rest to Zubiri are only offered once something is typed.

### For the owner to decide
I saw each of these. None clearly breaks a written rule.
- **A day that was left out can be credited again, with no trace of the ruling.** In Saint-Jean-Pied-de-Port 1, Roncesvalles 2, Pamplona 3, May 3 was left out with "You told us that you took the bus", for 24.2 km. The walker took it back, moved Pamplona to May 4 and sent it again. The desk then showed "No day is left in doubt", and neither the ruling nor its reason, even under History. It was certified as 66.0 km. Correcting Zubiri–Pamplona to 18.5 km did the same with no act of the walker's, for 64.1 km. NOTES.md says that the ruling lapses, but should the desk still be shown it?
- **Ticked ways are ignored by the two buttons above them.** In Sarria 1, Portomarín 2, Palas de Rei 2, Melide 2, tick the way to Melide, and give the reason "Took a bus to Melide". "Count this day" then credits all 61.4 km, and "Leave it out" credits none. Neither warns that 47.0 km may have been meant.
- **In a town with two hostels, the wrong one's honest answer disputes the stay.** Both of Sarria's keepers were asked about one stay. Once one had no record, the desk no longer said that the other had yet to answer. After she vouched, it still said "Keepers have no record of 1 stay."
- **A certified walk can blame a keeper who was never asked.** Its "No keeper to ask" became "No answer came" when that town got its first keeper, after the grant.
- **On a phone, a stamp's buttons can be off the screen.** At 360 pixels, on a draft's day with two stamps, one at "Oficina de Acogida al Peregrino, Rúa das Carretas 33" had its ride and Remove buttons past the edge, so the page had to be scrolled sideways. At that width, the dates under a walk's title also still split, as in "May / 12, 2026". The ticket's "printed date" has been taken to mean only a certificate's.
