// Lemmas about which edits wait for which. Most use `stays_inside`, an induction along the waiting.
part of release

// Whether the group has every edit that one of its members waits for.
spec fn is_closed(commits: [Transaction], is_in: fn(Int) -> Bool) -> Bool {
  every member in 1..=commits.size {
    every other in 1..=commits.size {
      if is_in(member) and waits_for(commits, member, other) { is_in(other) }
    }
  }
}

proof fn stays_inside(commits: [Transaction], is_in: fn(Int) -> Bool, number: Int, other: Int) {
  require is_closed(commits, is_in)
  claim if is_in(number) and rests_on(commits, number, other) { is_in(other) }

  prove every steps: Steps {
    if is_in(number) and reaches(commits, number, other, steps.count) { is_in(other) }
  } by {
    steps_stay_inside(commits, is_in, number, other, steps.count)
  }
}

proof fn steps_stay_inside(
  commits: [Transaction],
  is_in: fn(Int) -> Bool,
  number: Int,
  other: Int,
  steps: Int,
) {
  decreases steps
  require is_closed(commits, is_in)
  claim if is_in(number) and reaches(commits, number, other, steps) { is_in(other) }

  if steps <= 0 { return }
  prove every middle in 1..=commits.size {
    if is_in(number) and reaches(commits, number, middle, steps - 1) { is_in(middle) }
  } by {
    steps_stay_inside(commits, is_in, number, middle, steps - 1)
  }
}

proof fn rests_by_steps(commits: [Transaction], number: Int, other: Int, steps: Steps) {
  require reaches(commits, number, other, steps.count)
  claim rests_on(commits, number, other)
}

pub proof fn rests_on_itself(commits: [Transaction], number: Int) {
  claim rests_on(commits, number, number)
}

pub proof fn rests_on_next(commits: [Transaction], number: Int, middle: Int, other: Int) {
  claim if rests_on(commits, number, middle) and waits_for(commits, middle, other) {
    rests_on(commits, number, other)
  }

  prove every steps: Steps {
    if reaches(commits, number, middle, steps.count) and waits_for(commits, middle, other) {
      rests_on(commits, number, other)
    }
  } by {
    prove reaches(commits, number, middle, max(steps.count, 0))
    rests_by_steps(commits, number, other, Steps { count: max(steps.count, 0) + 1 })
  }
}

proof fn rests_are_closed(commits: [Transaction], number: Int) {
  claim rests_on(commits, number, number)
  claim every middle in 1..=commits.size {
    every other in 1..=commits.size {
      if rests_on(commits, number, middle) and waits_for(commits, middle, other) {
        rests_on(commits, number, other)
      }
    }
  } by {
    rests_on_next(commits, number, middle, other)
  }
}

proof fn rests_on_the_same(now: [Transaction], later: [Transaction], number: Version, other: Int) {
  require number <= now.size <= later.size
  require every member in 1..=now.size {
    every next in 1..=later.size {
      waits_for(later, member, next) == waits_for(now, member, next)
    }
  }

  claim rests_on(later, number, other) == (other <= now.size and rests_on(now, number, other))

  rests_are_closed(now, number)

  // What the edit rests on now, it rests on later, and the other way around.
  stays_inside(now, member => rests_on(later, number, member), number, other)
  stays_inside(later, member => member <= now.size and rests_on(now, number, member), number, other)
}

pub proof fn ready_is_complete(commits: [Transaction], number: Int) {
  claim if is_ready(commits, number) { is_complete(commits, number) }
}

pub proof fn waited_for_is_ready(commits: [Transaction], number: Int, other: Int) {
  claim if is_ready(commits, number) and waits_for(commits, number, other) {
    is_ready(commits, other)
  }

  if not waits_for(commits, number, other) { return }
  rests_are_closed(commits, number)
  prove every far in 1..=commits.size {
    if rests_on(commits, other, far) { rests_on(commits, number, far) }
  } by {
    stays_inside(commits, member => rests_on(commits, number, member), other, far)
  }
}

// A group of complete edits that waits for no others is ready.
proof fn all_are_ready(commits: [Transaction], is_in: fn(Int) -> Bool, number: Int) {
  require is_closed(commits, is_in)
  require every member in 1..=commits.size {
    if is_in(member) { is_complete(commits, member) }
  }

  claim if 1 <= number <= commits.size and is_in(number) { is_ready(commits, number) }

  prove every other in 1..=commits.size {
    if is_in(number) and rests_on(commits, number, other) { is_in(other) }
  } by {
    stays_inside(commits, is_in, number, other)
  }
}

// A passage's versions become ready in order.
pub proof fn older_is_ready(commits: [Transaction], passage: Passage, older: Int, newer: Int) {
  claim if older <= newer
      and has_version(commits, passage, older)
      and has_version(commits, passage, newer)
      and is_ready(commits, newer) {
    is_ready(commits, older)
  }

  waited_for_is_ready(commits, newer, older)
}

pub proof fn parent_or_replacer_is_waited_for(history: History, number: Int, other: Int) {
  claim if is_parent_or_replacer(history.commits, number, other) {
    waits_for(history.commits, number, other)
  }
}

// Whether the group has the parents and the replacers of each of its members.
spec fn has_parents_and_replacers(commits: [Transaction], is_in: fn(Int) -> Bool) -> Bool {
  every member in 1..=commits.size {
    every other in 1..=commits.size {
      if is_in(member) and is_parent_or_replacer(commits, member, other) { is_in(other) }
    }
  }
}

// Any older version of a passage is reached by way of each later one's base, so only the bases need
// to be looked at.
proof fn parents_and_replacers_suffice(history: History, is_in: fn(Int) -> Bool) {
  require has_parents_and_replacers(history.commits, is_in)
  claim is_closed(history.commits, is_in)

  spec commits = history.commits
  prove every member in 1..=commits.size {
    every other in 1..=commits.size {
      if is_in(member) and builds_on(commits, member, other) { is_in(other) }
    }
  } by {
    bases_reach_all(history, is_in, member, other)
  }
}

proof fn bases_reach_all(history: History, is_in: fn(Int) -> Bool, later: Int, earlier: Int) {
  decreases later
  require has_parents_and_replacers(history.commits, is_in)

  spec commits = history.commits
  claim if is_in(later) and builds_on(commits, later, earlier) { is_in(earlier) }

  if not (is_in(later) and builds_on(commits, later, earlier)) { return }
  prove every passage, change in commits[later - 1].changes {
    if has_version(commits, passage, earlier) { is_in(earlier) }
  } by {
    if change.base is some(base) {
      prove is_parent_or_replacer(commits, later, base)
      bases_reach_all(history, is_in, base, earlier)
    }
  }
}

proof fn free_edits_are_ready(history: History, is_held: [Bool], number: Int) {
  spec commits = history.commits

  require is_held.size == commits.size
  require every member in 1..=commits.size {
    is_held[member - 1]
      or (is_complete(commits, member) and every other in 1..=commits.size {
        if is_parent_or_replacer(commits, member, other) { not is_held[other - 1] }
      })
  }

  claim if 1 <= number <= commits.size and not is_held[number - 1] { is_ready(commits, number) }

  parents_and_replacers_suffice(history, member => is_held.get(member - 1) == false)
  all_are_ready(commits, member => is_held.get(member - 1) == false, number)
}

// A search that has met all that its held edits wait for has met every held edit that they rest on.
pub proof fn search_is_done(
  history: History,
  found: Set<Version>,
  number: Version,
  other: Version,
) {
  spec commits = history.commits

  require number <= commits.size
  require every member: Version, next: Version {
    if found.has(member) and is_parent_or_replacer(commits, member, next) {
      is_ready(commits, next) or found.has(next)
    }
  }

  claim if (is_ready(commits, number) or found.has(number)) and rests_on(commits, number, other) {
    is_ready(commits, other) or found.has(other)
  }

  ready_is_closed(history)
  parents_and_replacers_suffice(
    history,
    member => is_ready(commits, member) or (1 <= member <= commits.size and found.has(member)),
  )
  stays_inside(
    commits,
    member => is_ready(commits, member) or (1 <= member <= commits.size and found.has(member)),
    number,
    other,
  )
}

proof fn ready_is_closed(history: History) {
  spec commits = history.commits
  claim every number in 1..=commits.size {
    every other in 1..=commits.size {
      if is_ready(commits, number) and is_parent_or_replacer(commits, number, other) {
        is_ready(commits, other)
      }
    }
  } by {
    waited_for_is_ready(commits, number, other)
  }
}

// A held edit lacks a translation itself, or else one of its parents or replacers is held.
pub proof fn held_has_reason(history: History, number: Version) {
  spec commits = history.commits
  claim if is_complete(commits, number) and not is_ready(commits, number) {
    any other in 1..=commits.size {
      is_parent_or_replacer(commits, number, other) and not is_ready(commits, other)
    }
  }

  if not is_complete(commits, number) or any other in 1..=commits.size {
    is_parent_or_replacer(commits, number, other) and not is_ready(commits, other)
  } {
    return
  }

  ready_is_closed(history)

  parents_and_replacers_suffice(history, member => member == number or is_ready(commits, member))
  all_are_ready(commits, member => member == number or is_ready(commits, member), number)
}
