// The time by the server's clock, since a phone's may be wrong.
import server/backend { Now, User }
import ./access

export query get(user: User, now: Now) -> Moment {
  _ = access.viewer(user, :carry)
  now
}
