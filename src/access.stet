// Who may see and do what. Routes get their rows from these functions, and don't test the caller
// themselves.
part of state

// Returns the new audition's id.
pub fn State.add_audition(edit self, edit tx: Tx, take audition: Audition) -> Text {
  id = tx.new_id()
  @auditions.insert((tx.user_id, id), audition)
  id
}
