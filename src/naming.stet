// Gives each resource of a bundle its path and its owner, and each table its feature. Ids stop
// here, so nothing after this can depend on how a build numbered its resources.
import ./bundle { Bundle, Content, CopyPosition, Span }
import ./names { Names }
import ./owners { Owner, Owners }
import ./word_lines { Label, max_label_bytes }

pub data Resource {
  path: Label,
  owner: Owner,
  content: Content,
  entry_parts: List<Size>,  // These two are as in `bundle.Resource`.
  copy_part: CopyPosition,
}

// True if loading the resource reads the part at this position.
pub spec fn needs(resource: Resource, position: Int) -> Bool {
  resource.copy_part == position or any part in resource.entry_parts { part == position }
}

pub data Table { feature: Label, span: Span }

pub type Named {
  pub readonly resources: List<Resource>,  // By team, then by feature, and then by path.
  pub readonly tables: List<Table>,
  pub readonly stale_paths: List<Text>,  // These are in the ownership list, but not in the bundle.
}
  claim is_sorted_by_owner(@resources) and has_one_team_per_feature(@resources)
  claim @resources.all_distinct(resource => resource.path)
  claim every a in @resources {
    every b in @resources {
      if a.copy_part == b.copy_part { a.content == b.content }
    }
  }

// True if `a` comes first by its team's name, or within one team by its feature's.
pub spec fn comes_before(a: Owner, b: Owner) -> Bool {
  a.team < b.team or (a.team == b.team and a.feature < b.feature)
}

spec fn is_sorted_by_owner(resources: [Resource]) -> Bool {
  every later in 0..resources.size {
    every earlier in 0..later {
      not comes_before(resources[later].owner, resources[earlier].owner)
    }
  }
}

spec fn has_one_team_per_feature(resources: [Resource]) -> Bool {
  every a in resources {
    every b in resources {
      if a.owner.feature == b.owner.feature { a.owner.team == b.owner.team }
    }
  }
}

// A way in which a name list doesn't fit its bundle.
pub type Mismatch =
  | other_build(listed: u32, actual: u32)
  | unnamed(id: u32)
  | too_long(id: u32)
  | repeated(path: Text)

pub fn Mismatch.message(self) -> Text {
  match self {
    :other_build(listed, actual) => "it's for build {listed}, but the bundle is build {actual}"
    :unnamed(id) => "id {id} has no name"
    :too_long(id) => "the path of id {id} is longer than {max_label_bytes.with_noun("byte")}"
    :repeated(path) => "two ids have the path {path}"
  }
}

// The list fits its bundle, but also names this id. That isn't a Mismatch, since it's reported last
// of all faults, even after those of the other release.
pub data ExtraId { id: u32 }

pub fn ExtraId.message(self) -> Text { "id {@id} isn't in the bundle" }

data Place { path: Label, owner: Owner }

type Namer {
  names: read Names,
  owners: read Owners,
  tables: List<Place> = [],
  paths: Set<Text> = Set(),
}
  claim every place in @tables { @owners.agrees_with(place.owner) }

fn Namer.place(edit self, id: u32, parent: Size?) -> Place {
  claim if succeeds {
    @names.by_id.has(id) and not (old @paths).has(result.path) and @paths.has(result.path)
  }

  claim if succeeds { @owners.agrees_with(result.owner) }
  claim every path in old @paths { @paths.has(path) }

  name = @names.by_id.get(id) else fail Mismatch.unnamed(id)
  (prefix, inherited) = if parent is some(position) {
    ("{@tables[position].path}/", copy @tables[position].owner)
  } else {
    ("", owners.nobody())
  }

  path = Label.of(prefix + name) else fail Mismatch.too_long(id)
  if @paths.has(path) { fail Mismatch.repeated(path) }
  _ = @paths.add(path)
  Place { owner: @owners.listed_owner(path) else inherited, path }
}

spec fn has_id(packed: Bundle, id: u32) -> Bool {
  (any each_table in packed.tables { each_table.id == id })
    or any stored in packed.resources { stored.id == id }
}

// Rule 6. The list is for this build, and names the ids of its tables and resources and no others.
pub spec fn is_list_of(name_list: Names, packed: Bundle) -> Bool {
  name_list.build == packed.build
    and every id: u32 { name_list.by_id.has(id) == has_id(packed, id) }
}

// Returns the lowest id that the list names and the bundle doesn't have.
fn lowest_extra_id(packed: Bundle, name_list: Names) -> u32? {
  claim if result is some(lowest) { name_list.by_id.has(lowest) and not has_id(packed, lowest) }
  claim every id, _ in name_list.by_id {
    has_id(packed, id) or (result is some(lowest) and lowest <= id)
  }

  ids = Set.of(packed.tables.map(each => each.id) + packed.resources.map(each => each.id))
  name_list.by_id.keys().filter(id => not ids.has(id)).min()
}

pub fn name_resources(packed: Bundle, name_list: Names, owner_list: Owners) -> Named {
  claim if succeeds { is_list_of(name_list, packed) }

  // No resource is lost or made up, and each keeps its content and the parts that it needs.
  claim if succeeds {
    is_permutation(
      result.resources.map(
        resource => (resource.content, resource.entry_parts, resource.copy_part)
      ),
      packed.resources.map(stored => (stored.content, stored.entry_parts, stored.copy_part)),
    )
  }

  // Nor is any table.
  claim if succeeds {
    result.tables.map(each => each.span) == packed.tables.map(each => each.span)
  }

  if name_list.build != packed.build { fail Mismatch.other_build(name_list.build, packed.build) }

  var namer = Namer { names: name_list, owners: owner_list }, tables = List<Table>()
  for each_table in packed.tables {
    place = namer.place(each_table.id, each_table.parent)
    tables.push(Table { feature: place.owner.feature, span: each_table.span })
    namer.tables.push(place)
  }

  var resources = List<Resource>()
  resources.reserve(packed.resources.size)
  for stored in packed.resources {
    invariant resources.all_distinct(resource => resource.path)
    invariant every resource in resources { namer.paths.has(resource.path) }
    invariant every resource in resources { owner_list.agrees_with(resource.owner) }

    Place { path, owner } = namer.place(stored.id, stored.parent)
    resources.push(Resource {
      path,
      owner,
      content: stored.content,
      entry_parts: stored.entry_parts,
      copy_part: stored.copy_part,
    })
  }

  if lowest_extra_id(packed, name_list) is some(id) { fail ExtraId { id } }

  // Odd bytes are handed out in this order. Teams come first, so that a feature's name can only
  // move a byte within its own team.
  resources.sort_by(each => (each.owner.team[..], each.owner.feature[..], each.path[..]))
  stale_paths = owner_list.features.keys().filter(path => not namer.paths.has(path))
  Named { resources, tables, stale_paths }
}
