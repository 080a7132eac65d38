// Works out what removing each feature would save.
import ./bundle { Part, entry_size }
import ./naming { Resource, Table, needs }
import ./owners { unowned }

type Usage = unused | only(feature: Text) | several

fn Usage.with_user(self, user: Str) -> Usage {
  match self {
    :unused => :only(user)
    :only(feature) if feature == user => self
    :only(_) | :several => :several
  }
}

fn Usage.is_by_another(self, user: Str) -> Bool {
  match self {
    :unused => false
    :only(feature) => feature != user
    :several => true
  }
}

spec fn is_needed(position: Int, resources: [Resource]) -> Bool {
  any resource in resources { needs(resource, position) }
}

// True if the feature needs the part at this position, and no other feature does.
spec fn is_only_for(feature: Str, position: Int, resources: [Resource]) -> Bool {
  is_needed(position, resources) and every resource in resources {
    if needs(resource, position) { resource.owner.feature == feature }
  }
}

spec fn is_right(usage: Usage, position: Int, resources: [Resource]) -> Bool {
  (usage is :unused) == not is_needed(position, resources) and every feature: Text {
    (usage is :only(user) and user == feature) == is_only_for(feature, position, resources)
  }
}

fn add_user(edit usages: List<Usage>, resource: Resource) {
  claim usages.size == (old usages).size
  claim every position, was in old usages {
    usages[position]
      == if needs(resource, position) { was.with_user(resource.owner.feature) } else { was }
  }

  for index, part in resource.parts {
    invariant every position, was in old usages {
      usages[position]
        == if (any done in resource.parts[..index] { done == position }) {
          was.with_user(resource.owner.feature)
        } else {
          was
        }
    }

    usages[part] = usages[part].with_user(resource.owner.feature)
  }
}

fn usage_of_parts(part_count: Size, resources: [Resource]) -> List<Usage> {
  claim result.size == part_count
  claim every position, usage in result { is_right(usage, position, resources) }

  var usages = List.filled(part_count, Usage.unused)
  for index, resource in resources {
    invariant usages.size == part_count
    invariant every position, usage in usages { is_right(usage, position, resources[..index]) }

    add_user(edit usages, resource)
  }

  usages
}

// The bytes among these parts that only this feature needs, and the padding after them.
pub spec fn exclusive_bytes(feature: Str, parts: [Part], resources: [Resource]) -> Int {
  last = parts.last() else return 0
  position = parts.size - 1
  is_counted = if last.kind == :padding {
    is_only_for(feature, position - 1, resources)
  } else {
    is_only_for(feature, position, resources)
  }

  exclusive_bytes(feature, parts[..position], resources) + if is_counted { last.size } else { 0 }
}

// Rule 4. True if the table has to stay when its feature goes, because another feature needs an
// entry in it or owns a table in it.
spec fn must_stay(outer: Table, tables: [Table], resources: [Resource]) -> Bool {
  any position in outer.span.start..outer.span.end {
    (any resource in resources {
      needs(resource, position) and resource.owner.feature != outer.feature
    })
      or any inner in tables {
        inner.span.start == position and inner.feature != outer.feature
      }
  }
}

// The entries of this feature's tables, apart from those that have to stay.
pub spec fn table_bytes(feature: Str, tables: [Table], resources: [Resource]) -> Int {
  if feature == unowned { return 0 }
  12 * tables.count(each => each.feature == feature and not must_stay(each, tables, resources))
}

// Returns what removing each feature would save. One that would save nothing is left out.
pub fn by_feature(parts: [Part], resources: [Resource], tables: [Table]) -> Map<Text, Int> {
  claim every feature: Text {
    (result.get(feature) else 0)
      == exclusive_bytes(feature, parts, resources) + table_bytes(feature, tables, resources)
  }

  var savings = Map<Text, Int>()
  var usages = usage_of_parts(parts.size, resources)
  for position, part in parts {
    invariant every feature: Text {
      (savings.get(feature) else 0) == exclusive_bytes(feature, parts[..position], resources)
    }

    // Padding goes with the part before it, which is a payload or else the header.
    usage = usages[if part.kind == :padding { position - 1 } else { position }]
    if usage is :only(feature) { savings.get_or_insert(feature, 0) += part.size }
  }

  // From here on, a table's owner counts as a user of its entry.
  for each in tables {
    usages[each.span.start] = usages[each.span.start].with_user(each.feature)
  }

  for each in tables {
    if each.feature == unowned { continue }
    if usages[each.span.start..each.span.end].any(usage => usage.is_by_another(each.feature)) {
      continue
    }

    savings.get_or_insert(each.feature, 0) += entry_size
  }

  savings
}
