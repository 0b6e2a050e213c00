# Reviews

## 2027-01-09, of b6781d3
Every case starts from the main Caminos. Numbers after towns are days of May 2026.

### What I tried
- **The built server:** strangers and a demoted volunteer, odd dates and ids, two grants racing a take-back, two admins disabling each other, a restart, and a data folder from the first release. I also granted a walk of 400 stamps with 399 rulings, and listed 200 certificates on a map of 280 towns.
- **The page, in scenes:** removing and undoing, odd spellings of towns, decimal commas, half-typed reasons across reloads and walks, a colleague's change under an open path form or merge, a denial during a grant, an invited person joining by themselves, and the largest walk.

All of that held, but for what follows.

### Bugs, worst first
1. **Undo puts a stamp in the wrong place if another has been added to its date, which changes the distance.**
   - Input: in the draft Triacastela 1, Samos 2, remove Samos. Add Sarria on May 2, the date that the form suggests. Then press Undo, which is offered for ten seconds.
   - Right: Triacastela, Samos, Sarria, for 24.9 km, as without the removal. NOTES.md says that "Undo puts a removed one back in its place".
   - Seen: Triacastela, Sarria, Samos, for 32.8 km, with no doubtful day and no warning. It was then certified as 32.8 km, ending in Samos.
2. **A listed town is said not to be listed if a space follows its name.**
   - Input: type "Portomarín " as a stamp's town. A phone's keyboard adds that space after a suggested word.
   - Right: Portomarín is offered, as it is for " Portomarín" or "portomarin". Adding "Portomarín " as a town is refused because it's "already listed".
   - Seen: "No listed towns match.", and the stamp is refused. On an empty walk, the same form says to "skip any that isn't listed". The same happens with "Palas  de Rei", with a merged town's "Finisterre ", and with "Sarria " under Keepers.
3. **Removing a stamp does nothing if the same one has just been removed from another walk.**
   - Input: have two drafts of Sarria 1, Portomarín 2. Remove Sarria from one. Within ten seconds, open the other from My walks, and remove Sarria there.
   - Right: it's removed, as a different stamp would be.
   - Seen: it stays, with no error, while the first walk's "Removed the stamp from Sarria." is still showing.

### For the owner to decide
I saw each of these. None clearly breaks a written rule, but each could hurt someone.
- **A second account gets round every rule about one person.** The volunteer vera, who had a certificate for May 1 to 2, joined again under the same name with another address. She sent the same stamps, and granted that certificate herself. It reads "vera", "Granted by vera", and nothing warned of it.
- **A mistyped year is certified with no doubt, and then blocks ten years for good.** Sarria on May 1, 2016, Portomarín 2, Palas de Rei 3 had no day to review. After the grant, a walk in July 2021 was refused, since the certificate covers every date between. The year shows under the title, but not in the list of days. Someone who walks a Camino in yearly sections is blocked in the same way.
- **Walking on from a certified arrival is refused.** With O Pedrouzo 1, Santiago 2 certified, Santiago 2, Negreira 3 can't be sent, though all of it was walked on May 3. Dropping its first stamp loses the 20.6 km.
- **A certificate can have no visible name.** Someone joined with only U+200E as their name, and got a certificate with a blank to fill in. A volunteer can also save that as a correction. Towns, reasons and explanations refuse it.
- **Hyphens make another town.** "Saint Jean Pied de Port" finds nothing for a stamp, and a volunteer can add it beside Saint-Jean-Pied-de-Port.
- **A disputed day can be certified with no reason,** if it was counted before the keeper answered "no record". The desk does show the denial.
- **The same ground still counts twice if its lengths are over a tenth apart,** as README.md says. Sarria–Ferreiros at 13.1 km and Ferreiros–Portomarín at 11.6 km were saved unasked, and Sarria, Portomarín, Ferreiros, Sarria earned 46.9 km.
- **A volunteer can lengthen a path under their own waiting walk,** as README.md says. One made Sarria–Portomarín 39 km, and a colleague granted 39.0 km without being told. You've accepted this before.
- **A walk that was certified before a merge still shows the duplicate.** That's the open question in NOTES.md.
