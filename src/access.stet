// Who may see and do what. Queries and mutations ask these functions, and don't test the user
// themselves. An export that takes `Staff` is for volunteers alone.
import server/backend { User }
import ./roles { Role }

pub fn is_volunteer(user: User) -> Bool { user.role >= Role.volunteer.rank() }
