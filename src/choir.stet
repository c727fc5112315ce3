// Who sings in which section.
import server/backend { Staff, User }
import ../share/voices { Voice }
import ./account
import ./roles { Role }
import ./state { State }

pub data Me { name: Text, section: Voice?, is_director: Bool }

// This is all that someone may see while they wait for a section.
export query me(user: User, db: State) -> Me {
  Me {
    name: account.name_of(db, user.id),
    section: db.own_section(user),
    is_director: user.role >= Role.director.rank(),
  }
}

export mutation seat(director: Staff, edit db: State, id: Text, section: Voice?) {
  db.seat(director, id, section)
}
