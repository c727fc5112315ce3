// Proves that someone who has joined, but has no section, is told nothing about the choir. Nothing
// calls this code.
import calls { CallError, Edit }
import error
import server/backend { Now, User }
import ../share/pieces { Measure }
import ../share/pitches { Pitch }
import ../share/scores { Turn }
import ./account { UserName }
import ./choir
import ./hints
import ./relays
import ./roles { Role }
import ./state { State }
import ./turns

// Each export that takes a `User` and replies from the State. Add a case for each new one.
pub type Call =
  | me
  | change_name(change: Edit<UserName>)
  | singers
  | relay(id: Text)
  | overview(before: Text?)
  | hint(id: Text, turn: Turn, chosen: List<Pitch?>)
  | write(id: Text, turn: Turn, notes: Measure)

type Reply =
  | me(choir.Me)
  | name(UserName)
  | singers(List<choir.Singer>)
  | relay(relays.RelayView)
  | overview(relays.Overview)
  | hint(hints.Hint)
  | verdict(turns.Verdict)
  | refused(CallError)
  | failed(error.Error)

fn reply_to(user: User, now: Now, edit db: State, call: Call) -> Reply {
  match call {
    :me => :me(choir.me(user, db))
    :change_name(change) => :name(account.change_name(user, edit db, change))
    :singers => :singers(choir.singers(user, db))
    :relay(id) => :relay(relays.one(user, db, id))
    :overview(before) => :overview(relays.overview(user, db, before))
    :hint(id, turn, chosen) => :hint(hints.ask(user, db, id, turn, chosen))
    :write(id, turn, notes) => :verdict(turns.write(user, now, edit db, id, turn, notes))
  }
}

fn outcome_of(user: User, now: Now, edit db: State, call: Call) -> Reply {
  reply_to(user, now, edit db, call) catch failure {
    match failure {
      CallError(refusal) => :refused(refusal)
      error.Error(cause) => :failed(cause)
    }
  }
}

// Any two choirs give a newcomer the same reply or refusal, if they have the same name and request
// for that newcomer. `fails nothing` makes sure that refusals are compared too.
pub fn newcomer_learns_nothing(
  user: User,
  now: Now,
  edit one: State,
  edit other: State,
  call: Call,
) -> ProofOnly<Bool> fails nothing {
  claim result

  is_newcomer = user.role < Role.director.rank()
    and one.own_section(user) is none
    and other.own_section(user) is none
  is_same_person = one.names.get(user.id) == other.names.get(user.id)
    and one.own_request(user) == other.own_request(user)
  if not (is_newcomer and is_same_person) { return proof_only(true) }

  first = outcome_of(user, now, edit one, call)
  second = outcome_of(user, now, edit other, call)
  proof_only(identical(first, second))
}
