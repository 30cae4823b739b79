// Works out whether a condition is true of a wake's state.
import filters { Filter, Record }

// Returns none if the answer depends on values that can't be compared. `filters` answers each
// comparison, but they're joined here, since a proof can't follow it through groups of any depth.
internal fn answer(condition: Filter, state: Record) -> Bool? {
  claim result == meaning(condition, state)

  // One part whose answer is `sought` settles the group as `if_found`.
  (parts, sought, if_found) = match condition {
    :all_of(parts) => (parts[..], false, false)
    :any_of(parts) => (parts[..], true, true)
    :none_of(parts) => (parts[..], true, false)
    else => return condition.matches(state)
  }

  var is_known = true
  for at, part in parts {
    invariant every done in 0..at { meaning(parts[done], state) != some(sought) }
    invariant is_known == every done in 0..at { meaning(parts[done], state) is not none }

    found = answer(part, state)
    if found == sought { return if_found }
    if found is none { is_known = false }
  }

  if is_known { not if_found } else { none }
}

// The rest of this file is for claims. It shares none of the code above.

// The condition's answer. One part can settle a group even if the others have no answer.
internal spec fn meaning(condition: Filter, state: Record) -> Bool? {
  match condition {
    :all_of(parts) if (any part in parts { meaning(part, state) == some(false) }) => false
    :all_of(parts) if (every part in parts { meaning(part, state) == some(true) }) => true
    :any_of(parts) if (any part in parts { meaning(part, state) == some(true) }) => true
    :any_of(parts) if (every part in parts { meaning(part, state) == some(false) }) => false
    :none_of(parts) if (any part in parts { meaning(part, state) == some(true) }) => false
    :none_of(parts) if (every part in parts { meaning(part, state) == some(false) }) => true
    :all_of(_) | :any_of(_) | :none_of(_) => none
    else => filters.meaning(
      condition,
      name => if name.levels_up == 0 { state.get(name.text) } else { none },
      (_, _) => none,
    )
  }
}
