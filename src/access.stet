// Who may see and do what. Queries and mutations get their rows from these functions, and don't
// test the user themselves.
import server/backend { User }
import ./records { Village }
import ./state { State }

pub fn villages(db: State, _user: User) -> List<(Text, Village)> { db.villages.all().to_list() }
