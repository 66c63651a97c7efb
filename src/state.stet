// The stored data, and the rules that every change follows. The tables are private, so routes reach
// them only through access.stet.
part access, privacy

import codec
import error
import json { Json }
import server/http { SignedIn }
import server/saved_state { Tx }
import server/store
import ./core/audition { Audition, DancerNumber, Entry, Person, Role, TeacherNumber }
import ./core/placement { Placement }
import ./core/planner
import ./core/round { Couple, Round, RoundNumber, Scores }

pub type Holder = dancer(DancerNumber) | teacher(TeacherNumber)

// What lets a dancer or a teacher sign in. `hash` is their token's, in hex.
pub data Pass { organizer: Text, audition: Text, holder: Holder, hash: Text }

pub data PassIndexes { hash: store.Index<Text>, audition: store.Index<(Text, Text)> }

pub PassIndexes is store.Indexes<Text, Pass> {
  fn add_keys(edit self, _id: Text, pass: Pass) {
    @hash.add_unique(pass.hash)
    @audition.add((pass.organizer, pass.audition))
  }
}

pub type State {
  // By organizer and id.
  auditions: store.Table<(Text, Text), Audition> = store.Table(),
  // By organizer, audition and number, which counts from 1.
  rounds: store.Table<(Text, Text, Int), Round> = store.Table(),
  // By organizer and audition. An audition that has one is published.
  placements: store.Table<(Text, Text), Placement> = store.Table(),
  // By the id that the holder signs in as.
  passes: store.Table<Text, Pass, store.InMemory, PassIndexes> = store.Table(),
}

pub State is store.Tables

pub const database = saved_state.Database<State>.new()

// Deletes a removed organizer's auditions. The library calls it as that organizer.
pub fn State.remove_member(edit self, edit tx: Tx, _member_id: Str) {
  // A new table won't compile until it's listed here.
  State { auditions: _, rounds: _, placements: _, passes: _ } = self
  _ = @auditions.remove_range(:under(tx.user_id))
  _ = @rounds.remove_range(:under(tx.user_id))
  _ = @placements.remove_range(:under(tx.user_id))
  _ = @passes.remove_range_by(it => it.audition, :under(tx.user_id))
}

pub State is saved_state.Stored {
  keeps_members = true

  // A pass may be replaced while a request that used it is still running.
  fn check_caller(self, user: saved_state.AppUser, _now: Moment) {
    hash = user.key_hash else return
    if @pass_id_for(hash) is none { fail error.new(401, code: "pass_revoked") }
  }

  // This runs after every change. If a rule is broken, nothing is saved.
  fn rules(before: State, after: State, edit tx: Tx) {
    // A new table won't compile until it's listed here.
    State { auditions, rounds, placements, passes } = after

    only_own_auditions =
      auditions.all_changes(before.auditions, ((organizer, _), _, _) => organizer == tx.user_id)
    kept_only_own_auditions =
      tx.keeps_rule("only its organizer can change an audition", only_own_auditions)
    proved require kept_only_own_auditions

    only_own_rounds = rounds.all_changes(before.rounds, ((organizer, _, _), was, now) => {
      (was is not none and now is not none) or organizer == tx.user_id
    })

    kept_only_own_rounds =
      tx.keeps_rule("only its organizer can add or remove an audition's rounds", only_own_rounds)
    proved require kept_only_own_rounds

    only_own_scores = rounds.all_changes(before.rounds, ((organizer, id, _), was, now) => {
      (some(old_round), some(new_round)) = (was, now) else return true
      before.passes.get(tx.user_id) is some(pass)
        and pass.organizer == organizer
        and pass.audition == id
        and pass.holder is :teacher(teacher)
        and new_round.is_same_apart_from_scores_of(teacher, old_round)
    })

    kept_only_own_scores =
      tx.keeps_rule("a round changes only by a teacher setting their own scores", only_own_scores)
    proved require kept_only_own_scores

    // Otherwise an organizer could make scores up, or erase them, a round at a time.
    no_scores_forged = rounds.all_changes(
      before.rounds,
      ((organizer, id, _), was, now) => match (was, now) {
        (none, some(added)) => added.watches.all(watch => watch.scores is none)
        (some(_), none) => not auditions.has((organizer, id))
        else => true
      },
    )

    kept_no_scores_forged = tx.keeps_rule(
      "a round starts with no scores, and is removed only with its audition",
      no_scores_forged,
    )
    proved require kept_no_scores_forged

    only_own_placements =
      placements.all_changes(before.placements, ((organizer, _), _, _) => organizer == tx.user_id)
    kept_only_own_placements =
      tx.keeps_rule("only its organizer can publish an audition", only_own_placements)
    proved require kept_only_own_placements

    published_is_final = auditions.all_changes(
      before.auditions,
      (key, was, _) => was is none or after.may_differ(before, key),
    )
      and rounds.all_changes(
        before.rounds,
        ((organizer, id, _), _, _) => after.may_differ(before, (organizer, id)),
      )
      and placements.all_changes(before.placements, (key, _, _) => after.may_differ(before, key))
    kept_published_is_final =
      tx.keeps_rule("a published audition can only be deleted", published_is_final)
    proved require kept_published_is_final

    only_own_passes = passes.all_old_rows(before.passes, pass => pass.organizer == tx.user_id)
      and passes.all_new_values(before.passes, pass => pass.organizer, id => id == tx.user_id)
    tx.guard_rule("only its organizer can issue or revoke an audition's passes", only_own_passes)

    count = auditions.count_under(tx.user_id)
    tx.guard_rule(
      "an organizer has at most 50 auditions",
      count <= 50 or count <= before.auditions.count_under(tx.user_id),
      message: "You have too many auditions. Delete an old one first.",
    )
  }
}

// Whether an audition wasn't yet published before a change, or is deleted by it.
fn State.may_differ(self, before: State, key: (Text, Text)) -> Bool {
  not before.placements.has(key) or not @auditions.has(key)
}
