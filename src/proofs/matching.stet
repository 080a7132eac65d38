// The terms and the lemma that the proof of rule 3 goes through.
part of matching

// True if equal paths are paired, any other pair has the same content, and nothing is paired twice.
pub spec fn is_pairing(partners: [Size?], before: [Account], after: [Account]) -> Bool {
  partners.size == after.size
    and (every index, now in after {
      every position, was in before {
        if was.path == now.path { partners[index] == position }
      }
    })
    and (every index, partner in partners {
      if partner is some(position) {
        position < before.size
          and (before[position].path == after[index].path
            or before[position].content == after[index].content)
      }
    })
    and every index, partner in partners {
      every earlier in 0..index { partner is none or partners[earlier] != partner }
    }
}

pub spec fn is_paired(position: Int, partners: [Size?]) -> Bool {
  any partner in partners { partner is some(each) and each == position }
}

// True if nothing that's left over in the new release has the clue of something left in the old.
spec fn has_every_rename(
  likeness: Likeness,
  partners: [Size?],
  before: [Account],
  after: [Account],
) -> Bool {
  every index, now in after {
    every position, was in before {
      if likeness.clue(was) is some(clue) and likeness.clue(now) == clue {
        partners.get(index) is some(some(_)) or is_paired(position, partners)
      }
    }
  }
}

// True if the new resource at this index has a partner within this distance.
spec fn is_pair_within(
  limit: Int,
  index: Int,
  partners: [Size?],
  before: [Account],
  after: [Account],
) -> Bool {
  partners.get(index) is some(some(position))
    and before.get(position) is some(was)
    and after.get(index) is some(now)
    and distance(was, now) <= limit
}

spec fn are_pairs_within(
  limit: Int,
  partners: [Size?],
  before: [Account],
  after: [Account],
) -> Bool {
  every index, partner in partners {
    partner is none or is_pair_within(limit, index, partners, before, after)
  }
}

// True if every earlier pair is still there, and the new ones are within this distance.
spec fn adds_pairs_within(
  limit: Int,
  earlier: [Size?],
  partners: [Size?],
  before: [Account],
  after: [Account],
) -> Bool {
  partners.size == earlier.size and every index, partner in partners {
    partner == earlier[index]
      or (earlier[index] is none and is_pair_within(limit, index, partners, before, after))
  }
}

// Of any old and new resource that have the same content and are within this distance, at least one
// has a partner that's as near.
spec fn has_nearest_pairs(
  limit: Int,
  partners: [Size?],
  before: [Account],
  after: [Account],
) -> Bool {
  every index, now in after {
    every position, was in before {
      if was.content == now.content and distance(was, now) <= limit {
        any at, partner in partners {
          (at == index or partner == position)
            and is_pair_within(distance(was, now), at, partners, before, after)
        }
      }
    }
  }
}

// True if this position is listed under its clue, or has no clue.
spec fn is_listed(position: Size, clue: Clue?, candidates: Map<Clue, List<Size>>) -> Bool {
  if clue is some(key) {
    candidates.get(key) is some(waiting) and waiting.has(position)
  }
}

// True if each candidate has no partner yet, and is listed once, under its own clue.
spec fn are_waiting(
  candidates: Map<Clue, List<Size>>,
  partners: [Size?],
  before: [Account],
  likeness: Likeness,
) -> Bool {
  every clue, waiting in candidates {
    every at, position in waiting {
      position < before.size
        and not is_paired(position, partners)
        and likeness.clue(before[position]) == clue
        and every earlier in 0..at { waiting[earlier] > position }
    }
  }
}

spec fn is_removal_of(content: Content, fate: Fate) -> Bool {
  fate is :removed(was) and was.content == content
}

// What a fate adds to the surplus.
spec fn surplus_from(fate: Fate, content: Content, before: [Account], after: [Account]) -> Int {
  match fate {
    :removed(was) => -unmatched(was, content, after)
    :added(now) => unmatched(now, content, before)
    :kept(was, now) => unmatched(now, content, before) - unmatched(was, content, after)
  }
}

// If some content was never both added and removed, its surplus is all in the additions.
proof fn surplus_is_added(fates: [Fate], content: Content, before: [Account], after: [Account]) {
  require every fate in fates { is_possible(fate, before, after) }
  require (every fate in fates { not is_addition_of(content, fate) })
    or (every fate in fates { not is_removal_of(content, fate) })

  claim fates.count(fate => is_addition_of(content, fate))
    == max(fates.sum(fate => surplus_from(fate, content, before, after)), 0)

  prove every fate in fates {
    surplus_from(fate, content, before, after)
      == Int(is_addition_of(content, fate)) - Int(is_removal_of(content, fate))
  }
}
