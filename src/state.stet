// The stored data, and the rules that every change follows. The tables are private, so routes reach
// them only through access.stet.
part access

import error
import server/http { SignedIn }
import server/saved_state { Tx }
import server/store
import ./core/audition { Audition }

pub type State {
  // By organizer and id.
  auditions: store.Table<(Text, Text), Audition> = store.Table(),
}

pub State is store.Tables

pub const database = saved_state.Database<State>.new()

// Deletes a removed organizer's auditions. The library calls it as that organizer.
pub fn State.remove_member(edit self, edit tx: Tx, _member_id: Str) {
  State { auditions: _ } = self  // A new table won't compile until it's listed here.
  _ = @auditions.remove_range(:under(tx.user_id))
}

pub State is saved_state.Stored {
  keeps_members = true

  // This runs after every change. If a rule is broken, nothing is saved.
  fn rules(before: State, after: State, edit tx: Tx) {
    State { auditions } = after  // A new table won't compile until it's listed here.

    only_own_auditions =
      auditions.all_changes(before.auditions, ((organizer, _), _, _) => organizer == tx.user_id)
    tx.guard_rule("only its organizer can change an audition", only_own_auditions)

    count = auditions.count_under(tx.user_id)
    tx.guard_rule(
      "an organizer has at most 50 auditions",
      count <= 50 or count <= before.auditions.count_under(tx.user_id),
      message: "You have too many auditions. Delete an old one first.",
    )
  }
}
