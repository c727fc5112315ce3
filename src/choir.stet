// Who sings in which section.
import calls
import unicode
import server/backend { Staff, Tx, User }
import ../share/voices { Voice }
import ./account
import ./account { UserName }
import ./roles { Role }
import ./state { database, State }

pub data Me { name: UserName, section: Voice?, asked_for: Voice?, is_director: Bool }
pub data Singer { key id: Text, name: Text, section: Voice }
pub data Newcomer { key id: Text, name: Text, email: Text, asked_for: Voice?, is_director: Bool }

// This is all that someone may see while they wait for a section.
export query me(user: User, db: State) -> Me {
  Me {
    name: db.own_name(user),
    section: db.own_section(user),
    asked_for: db.own_request(user),
    is_director: state.directs(user),
  }
}

export query singers(user: User, db: State) -> List<Singer> {
  everyone = db.sections(db.viewer(user))
    .map((id, section) => Singer { id, name: account.name_of(db, id), section })
  everyone.sorted_by(singer => unicode.name_key(singer.name))
}

// Anyone can join under any name, so a director goes by the address, which has been confirmed.
export query newcomers(director: Staff) -> List<Newcomer> {
  db = database.state()
  sections = db.sections(db.viewer(User.of_staff(director)))
  accounts = database.members().list().items
  accounts
    .filter(member => not member.disabled and not sections.has(member.id))
    .map(member => Newcomer {
      id: member.id,
      name: account.name_of(db, member.id),
      email: member.name,
      asked_for: db.request_of(director, member.id),
      is_director: member.role >= Role.director.rank(),
    })
}

export mutation ask_for(user: User, edit db: State, section: Voice) {
  db.ask_for_section(user, section)
}

export mutation seat(director: Staff, edit db: State, edit tx: Tx, id: Text, section: Voice?) {
  if section is not none and tx.members.get(id)?.disabled == true {
    fail calls.invalid("That person's account has been disabled.")
  }

  db.seat(director, id, section)
}
