// The rules on adopters and their places in queues.
part of state

inline fn only_staff_register_adopters(before: State, after: State, edit tx: Tx) {
  is_met = is_by(tx, :staff) or after.adopters.all_changes(before.adopters, (_, _, _) => false)

  kept = tx.keeps_rule("only staff register adopters", is_met)
  proved require kept
}

inline fn queues_change_fairly(before: State, after: State, edit tx: Tx) {
  is_met = after.animals.all_changes(before.animals, (_, old_row, new_row) => {
    is_fair_queue_change(old_row?.queue else [], new_row?.queue else [], tx)
  })

  kept = tx.keeps_rule("adopters join at the back, and only they or staff give up a place", is_met)
  proved require kept
}

// The queue is the same, or the caller has joined at the back, or one adopter has gone.
fn is_fair_queue_change(before: [Text], after: [Text], tx: Tx) -> Bool {
  if after.size >= before.size {
    return after == before or (is_by(tx, :adopter) and after == before + [tx.user_id])
  }

  var gap = 0
  while gap < after.size and after[gap] == before[gap] { gap += 1 }

  after[gap..] == before[gap + 1..] and (is_by(tx, :staff) or before[gap] == tx.user_id)
}
