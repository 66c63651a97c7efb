// Who may see and do what. Routes get their rows from these functions, and don't test the caller
// themselves.
part of state

// ## Organizers
// An organizer may see all of their own auditions. Someone else's gets 404, as if it didn't exist.

// By id, from the oldest to the newest.
pub fn State.auditions_of(self, caller: SignedIn<Text>) -> List<(Text, Audition)> {
  @auditions.all().under(caller.id).to_list().map((((_, id), audition)) => (id, audition))
}

pub fn State.audition(self, caller: SignedIn<Text>, id: Str) -> Audition {
  error.found(@auditions.get((caller.id, id)))
}

// Returns the new audition's id.
pub fn State.add_audition(edit self, edit tx: Tx, take audition: Audition) -> Text {
  id = tx.new_id()
  @auditions.insert((tx.user_id, id), audition)
  id
}

pub fn State.audition_to_change(self, tx: Tx, id: Str) -> Audition {
  error.found(@auditions.get((tx.user_id, id)))
}

pub fn State.save_audition(edit self, tx: Tx, id: Str, take audition: Audition) {
  @auditions.put((tx.user_id, id), audition)
}

pub fn State.remove_audition(edit self, tx: Tx, id: Str) {
  if not @auditions.has((tx.user_id, id)) { fail error.not_found() }
  @auditions.remove((tx.user_id, id))
}
