// How the business describes itself.
import calls { Edit }
import server/backend { Staff }
import ../share/visible { check_visible, message_for_blank }
import ./state { About, Business, BusinessName, State }

pub data Profile { name: BusinessName, about: About }

fn Profile.new(saved: Business) -> Profile { Profile { name: saved.name, about: saved.about } }

export query profile(db: State) -> Profile by anyone { Profile(db.business) }

const enter_name = message_for_blank<BusinessName>()

export mutation describe(_: Staff, edit db: State, change: Edit<Profile>) -> Profile {
  typed = change.over(Profile(db.business))
  check_visible(typed.name, db.business.name, "name", enter_name)
  db.business = Business { name: typed.name, about: typed.about }
  typed
}
