# Notes

## Open questions
- **How fast is too fast?** The brief gives no figure. It's more than 40 km in a day, on foot. Cyclists and riders have no limit of their own.
- **Is there a least distance, or a town that a walk has to end in?** The brief names neither, so any distance above zero can be certified, and the volunteer decides.
- **Does a keeper's word settle a doubtful day?** Here it's evidence. A volunteer always has the last word, and needn't wait for a keeper.
- **Does "no stretch counts twice" reach across walks?** Here it holds within one certificate. Someone who walks the same way another year gets another certificate, but never two that share a date.
- **Can a certificate be corrected or revoked?** The brief doesn't say, so it's final.

## Rules that always hold
Who may see and do what:
- Anyone who joins is a **walker**. They see the map and their own credentials, and only they can change their stamps.
- Nobody else sees a credential while it's a draft, not even a volunteer.
- A **keeper** is someone whom a volunteer has appointed to a town. They're shown the walker's name and the date of each doubtful stay there, and nothing else of the walk.
- A keeper vouches only for stays in their own towns, and never for their own.
- Only a **volunteer** changes the towns, paths and keepers, rules on a doubtful day, sends a credential back or grants a certificate.
- No volunteer decides anything about their own credential.
- An **admin** is a volunteer who also gives out roles.

The walk:
- Where the stamps fit several routes, the shortest is credited.
- No stretch of path counts twice, in either direction.
- An implausibly fast day always goes to a person: no certificate is granted until a volunteer has ruled on every doubtful day.
- Once a certificate is granted, neither it nor its stamps ever change, even if the paths do.
- Nobody gets two certificates for the same day.
- A credential is never sent back without an explanation.
