// Works out what removing each feature would save.
import ./bundle { Part, entry_size }
import ./naming { Resource, Table, needs }
import ./owners { unowned }

type Usage = unused | only(feature: Text) | several

fn Usage.with_user(self, user: Str) -> Usage {
  match self {
    :unused => :only(user)
    :only(feature) if feature == user => self
    :only(_) | :several => :several
  }
}

fn Usage.is_by_another(self, user: Str) -> Bool {
  match self {
    :unused => false
    :only(feature) => feature != user
    :several => true
  }
}

spec fn is_needed(position: Int, resources: [Resource]) -> Bool {
  any resource in resources { needs(resource, position) }
}

// True if the feature needs the part at this position, and no other feature does.
spec fn is_only_for(feature: Str, position: Int, resources: [Resource]) -> Bool {
  is_needed(position, resources) and every resource in resources {
    if needs(resource, position) { resource.owner.feature == feature }
  }
}

spec fn is_right(usage: Usage, position: Int, resources: [Resource]) -> Bool {
  (usage is :unused) == not is_needed(position, resources) and every feature: Text {
    (usage is :only(user) and user == feature) == is_only_for(feature, position, resources)
  }
}

fn add_user(edit usages: List<Usage>, resource: Resource) {
  claim usages.size == (old usages).size
  claim every position, was in old usages {
    usages[position]
      == if needs(resource, position) { was.with_user(resource.owner.feature) } else { was }
  }

  for part in resource.entry_parts {
    usages[part] = usages[part].with_user(resource.owner.feature)
  }

  usages[resource.copy_part] = usages[resource.copy_part].with_user(resource.owner.feature)
}

fn usage_of_parts(part_count: Size, resources: [Resource]) -> List<Usage> {
  claim result.size == part_count
  claim every position, usage in result { is_right(usage, position, resources) }

  var usages = List.filled(part_count, Usage.unused)
  for resource in resources { add_user(edit usages, resource) }

  usages
}

// The bytes among these parts that only this feature needs, and the padding after them.
pub spec fn exclusive_bytes(feature: Str, parts: [Part], resources: [Resource]) -> Int {
  last = parts.last() else return 0
  position = parts.size - 1
  exclusive_bytes(feature, parts[..position], resources)
    + if is_only_for(feature, position, resources) { last.size + last.padding_after } else { 0 }
}

// True if a feature other than this one needs the part at this position, or owns it as a table.
spec fn is_anothers(feature: Str, position: Int, tables: [Table], resources: [Resource]) -> Bool {
  (any resource in resources {
    needs(resource, position) and resource.owner.feature != feature
  }) or any each in tables { each.span.start == position and each.feature != feature }
}

// Rule 4. A table goes with its feature, unless it has to stay for something of another's in it.
spec fn goes_with(feature: Str, outer: Table, tables: [Table], resources: [Resource]) -> Bool {
  outer.feature == feature
    and feature != unowned
    and every position in outer.span.start..outer.span.end {
      not is_anothers(feature, position, tables, resources)
    }
}

// The entries of the tables that go with this feature.
pub spec fn table_bytes(feature: Str, tables: [Table], resources: [Resource]) -> Int {
  12 * tables.count(each => goes_with(feature, each, tables, resources))
}

spec fn is_loaded_by_another(feature: Str, position: Int, resources: [Resource]) -> Bool {
  any resource in resources {
    resource.owner.feature != feature and needs(resource, position)
  }
}

// True if other features load all that this one does, and something from each of its tables.
spec fn is_all_borrowed(feature: Str, tables: [Table], resources: [Resource]) -> Bool {
  (every resource in resources {
    if resource.owner.feature == feature {
      is_loaded_by_another(feature, resource.copy_part, resources)
        and every part in resource.entry_parts { is_loaded_by_another(feature, part, resources) }
    }
  })
    and every each in tables {
      if each.feature == feature {
        any position in each.span.start..each.span.end {
          is_loaded_by_another(feature, position, resources)
        }
      }
    }
}

// Returns what removing each feature would save. One that would save nothing is left out.
pub fn by_feature(parts: [Part], resources: [Resource], tables: [Table]) -> Map<Text, Int> {
  claim every feature: Text {
    (result.get(feature) else 0)
      == exclusive_bytes(feature, parts, resources) + table_bytes(feature, tables, resources)
  }

  // Nobody is told to cut a feature for bytes that would all have to stay.
  claim every feature: Text {
    if is_all_borrowed(feature, tables, resources) { not result.has(feature) }
  }

  var savings = Map<Text, Int>()
  var usages = usage_of_parts(parts.size, resources)
  for position, part in parts {
    invariant every feature: Text {
      (savings.get(feature) else 0) == exclusive_bytes(feature, parts[..position], resources)
    }

    if usages[position] is :only(feature) {
      savings.get_or_insert(feature, 0) += part.size + part.padding_after
    }
  }

  // From here on, a table's owner counts as a user of its entry.
  for index, each in tables {
    invariant every position, usage in usages {
      every feature: Text {
        usage.is_by_another(feature) == is_anothers(feature, position, tables[..index], resources)
      }
    }

    usages[each.span.start] = usages[each.span.start].with_user(each.feature)
  }

  for index, each in tables {
    invariant every feature: Text {
      (savings.get(feature) else 0)
        == exclusive_bytes(feature, parts, resources)
          + 12 * tables[..index].count(done => goes_with(feature, done, tables, resources))
    }

    inside = usages[each.span.start..each.span.end]
    if each.feature != unowned and not inside.any(usage => usage.is_by_another(each.feature)) {
      savings.get_or_insert(each.feature, 0) += entry_size
    }
  }

  savings
}
