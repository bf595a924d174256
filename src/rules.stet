// The rules that every change has to follow, whichever mutation made it. Each `proved require`
// shows that no mutation can break the rule above it.
part of state

pub State is saved_state.Stored {
  keeps_members = true
  keeps_jobs = true
  staff_role = Role.editor.rank()  // The lowest rank for an export that takes `Staff`.

  fn rules(before: State, after: State, edit tx: saved_state.Tx) {
    // A new table won't compile until it's listed here.
    State { names, sittings, turns } = after
    by_editor = tx.role >= Role.editor.rank()

    only_own_name = names.all_changes(before.names, (id, _, _) => id == tx.user_id)
    tx.guard_rule("only an editor can set someone else's name", by_editor or only_own_name)

    no_editing = sittings.all_changes(before.sittings, (_, _, _) => false)
    kept_editing = tx.keeps_rule("only an editor runs a sitting", by_editor or no_editing)
    proved require kept_editing

    only_typing =
      turns.all_changes(before.turns, (_, was, now) => is_own_typing(tx.user_id, was, now))
    kept_typing = tx.keeps_rule("a reporter changes only their own turns", by_editor or only_typing)
    proved require kept_typing

    none_approved = turns.all_old_rows(before.turns, turn => turn.status != :approved)
    kept_approved = tx.keeps_rule("an approved turn never changes", none_approved)
    proved require kept_approved
  }
}

fn is_own_typing(reporter_id: Str, was: Turn?, now: Turn?) -> Bool {
  (some(old_turn), some(new_turn)) = (was, now) else return false
  old_turn.reporter_id == reporter_id
    and new_turn.reporter_id == reporter_id
    and new_turn.starts == old_turn.starts
    and new_turn.status != :approved
}
