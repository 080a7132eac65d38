import ./packer { Draft }

fn pack_paths(paths: [Str]) -> packer.Packed {
  var draft = Draft { build: 5 }
  for path in paths { draft.resources[path] = :string(path) }
  packer.pack(draft)
}

fn name_with(packed: packer.Packed, name_list: Str, owner_list: Str = "team a 0") -> Named {
  name_resources(bundle.parse(packed.bundle), names.parse(name_list), owners.parse(owner_list))
}

test "the longest listed path decides the owner" {
  packed = pack_paths(["ui/tabs/close", "ui/tabs/mute", "ui/tabs2", "ui/menu/new", "uix"])
  named = name_with(
    packed,
    packed.names,
    "team a 0\nteam b 0\nfeature shell a ui\nfeature tabs a ui/tabs\nfeature audio b ui/tabs/mute",
  )

  expect named.resources.map(each => "{each.owner.team} {each.owner.feature} {each.path}") == [
    "(unowned) (unowned) uix",
    "a shell ui/menu/new",
    "a shell ui/tabs2",
    "a tabs ui/tabs/close",
    "b audio ui/tabs/mute",
  ]
  expect named.stale_paths.is_empty()
}

test "a listed path that isn't in the bundle is noticed" {
  packed = pack_paths(["ui/close"])
  named = name_with(packed, packed.names, "team a 0\nfeature f a ui ui/ ui/clos")
  expect named.stale_paths == ["ui/", "ui/clos"]
}

test "a name list that doesn't fit the bundle is refused" {
  packed = pack_paths(["ui/left", "ui/right"])
  expect name_with(packed, packed.names.replace("build 5", "build 4")) fails :other_build(4, 5)
  expect name_with(packed, "build 5") fails :unnamed(_)
  expect name_with(packed, packed.names.replace("right", "left")) fails :repeated("ui/left")
}
