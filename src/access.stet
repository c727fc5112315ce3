// Who may see and do what. The choir's tables are private to this module, so queries and mutations
// get their rows from these functions, and don't test the caller themselves.
part of state

// A caller who belongs to the choir. Only `viewer` makes one, so a query can't skip the check.
pub check Viewer { pub readonly section: Voice? }

pub fn directs(user: User) -> Bool { user.role >= Role.director.rank() }

pub fn State.viewer(self, user: User) -> Viewer {
  claim succeeds == (@seats.has(user.id) or user.role >= Role.director.rank())

  section = @own_section(user)
  if section is none and not directs(user) {
    fail calls.forbidden("A director has to give you a section first.")
  }

  Viewer { section }
}

// ## Names

pub fn State.own_name(self, user: User) -> UserName {
  @names.get(user.id) else panic("every account is made with a name")
}

// Whether all that's saved is as it was before, apart from this person's name.
pub spec fn State.differs_only_in_name(self, before: State, id: Str) -> Bool {
  @names.differs_only_at(before.names, id) and identical(self, State { ..before, names: @names })
}

// ## Sections

pub fn State.own_section(self, user: User) -> Voice? { @seats.get(user.id) }

pub fn State.own_request(self, user: User) -> Voice? { @requests.get(user.id) }

pub fn State.request_of(self, _director: Staff, person_id: Str) -> Voice? {
  @requests.get(person_id)
}

// Each singer's section, by their id.
pub fn State.sections(self, _viewer: Viewer) -> Map<Text, Voice> { @seats.all().to_map() }

pub fn State.ask_for_section(edit self, user: User, section: Voice) {
  @requests.put(user.id, section)
}

// Puts someone in a section, or with none, takes them out of theirs.
pub fn State.seat(edit self, _director: Staff, person_id: Str, section: Voice?) {
  claim if succeeds {
    @seats.get(person_id) == section and not @requests.has(person_id)
  }

  claim @seats.differs_only_at(old @seats, person_id)

  if not @names.has(person_id) {
    fail calls.not_found("That person no longer has an account.")
  }

  @requests.remove(person_id)
  if section is some(voice) { @seats.put(person_id, voice) } else { @seats.remove(person_id) }
}

// ## Relays

pub fn State.relay(self, _viewer: Viewer, id: Str) -> Relay {
  @relays.get(id) else fail calls.not_found("There's no such relay. It may have been deleted.")
}

// These two are only for claims, which need no Viewer.
pub spec fn State.saved_relay(self, id: Str) -> Relay? { @relays.row(id) }

pub spec fn State.keeps_other_relays(self, before: State, id: Str) -> Bool {
  @relays.differs_only_at(before.relays, id)
}

// The finished relays, or else those that are under way, with the newest first.
pub fn State.relay_list(
  self,
  _viewer: Viewer,
  is_finished: Bool,
) -> store.Iter<Text, Relay, store.InMemory, store.ByIndex<Text>> {
  from self

  if is_finished { return @relays.all_by(it => it.finished).reversed() }
  @relays.all_by(it => it.under_way).reversed()
}

pub fn State.add_relay(edit self, _director: Staff, id: Str, take relay: Relay) {
  @relays.insert(id, relay)
}

pub fn State.remove_relay(edit self, _director: Staff, id: Str) { @relays.remove(id) }

// ## Turns

pub fn Viewer.has_turn(self, relay: Relay) -> Bool {
  relay.score().turn() is some(turn) and @section == turn.voice
}

// Returns the relay if `turn` is the one that it has come to, and is this singer's to take.
pub fn State.relay_to_write(self, viewer: Viewer, id: Str, turn: Turn) -> Relay {
  // The rules would all hold if nobody could write, so this says exactly who can.
  claim succeeds == (@relays.get(id)?.score().turn() == turn and viewer.section == turn.voice)

  relay = @relay(viewer, id)
  for number, entry in relay.entries {
    if scores.nth_turn(number) != turn { continue }
    author = @names.get(entry.author_id) else "Someone"
    fail calls.invalid(
      "{author} has already written measure {turn.measure + 1} for the {turn.voice.singers}, and the first accepted entry stands."
    )
  }

  current = relay.score().turn() else fail calls.invalid("This relay is finished.")
  if not viewer.has_turn(relay) {
    fail calls.forbidden("It's the {current.voice.singers}' turn, so only they can write.")
  }

  if turn != current { fail calls.invalid("That turn hasn't come yet.") }
  relay
}

// A whole measure, from the section whose turn it is, for the turn that the relay has come to.
pub spec fn is_in_turn(relay: Relay, section: Voice?, turn: Turn, notes: Measure) -> Bool {
  section == turn.voice
    and turn.number() == relay.entries.size
    and relay.piece.melody.get(turn.measure)?.size == notes.size
}

// Adds the notes to the relay, or else returns why they would leave no way forward.
pub fn State.take_turn(
  edit self,
  viewer: Viewer,
  id: Str,
  turn: Turn,
  entry: Entry,
) -> refusals.Refusal? {
  claim if fails or result is not none { identical(self, old self) }
  claim if succeeds and result is none {
    @relays.get(id) is some(saved) and refusals.judge(saved.score()) is none
  }

  // A whole measure that's sent in turn is always judged, and is accepted exactly when the rest can
  // still be written.
  spec before = (old @relays).get(id)
  claim succeeds == (before is some(was) and is_in_turn(was, viewer.section, turn, entry.notes))
  claim if succeeds and before is some(was) and was.is_whole() {
    (result is none) == rulebook.accepts(was.score(), entry.notes)
  }

  claim if succeeds and result is some(it) and before is some(was) {
    blame.is_right(
      was.piece.limits,
      was.score().with_entry(entry.notes).beats(),
      it.place,
      it.fault.rule,
    )
  }

  // Accepting it adds the entry, and changes nothing else.
  claim if succeeds and result is none and before is some(was) {
    @relays.get(id) is some(saved)
      and saved.entries == was.entries + [entry]
      and saved == Relay { ..was, entries: saved.entries }
  }

  claim @relays.differs_only_at(old @relays, id)

  var relay = @relay_to_write(viewer, id, turn)
  beat_count = relay.piece.melody[turn.measure].size
  if entry.notes.size != beat_count { fail wrong_length(turn, beat_count) }

  spec earlier = relay.score()
  relay.entries.push(entry)
  proof finishing.is_next_entry(earlier, entry.notes, relay.score())
  refusal = refusals.judge(relay.score())
  if refusal is none { @relays.put(id, relay) }
  refusal
}

pub fn wrong_length(turn: Turn, beat_count: Int) -> calls.CallError {
  calls.invalid(
    "Measure {turn.measure + 1} takes {beat_count.with_noun("note", "notes")}, one for each beat."
  )
}
