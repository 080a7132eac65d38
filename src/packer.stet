// Plays the browser's build: packs named resources into a bundle, and writes its name list.
import random
import ./bundle { Tag }

pub type Body = payload(List<u8>) | string(Text) | alias(path: Text)

pub data Draft {
  build: u32,  // This also decides the ids, and the order of everything in the file.
  alignment: u32 = 16,
  resources: Map<Text, Body> = Map(),  // By path. The tables are made from the paths.
  leftovers: List<List<u8>> = [],      // Payloads to store even if nothing points at them.
}

pub data Packed { bundle: List<u8>, names: Text }

// Splits a path into its table's path, which is empty for the top table, and its own name.
fn split_path(path: Str) -> (Str, Str) {
  (before, after) = path.cut_last('/')
  if after is some(name) { (before, name) } else { ("", path) }
}

// Returns a random id for each resource and for each table above one, in order of id.
fn draw_ids(draft: Draft) -> Map<Text, u32> {
  var found = Set<Text>()
  for resource_path, _ in draft.resources {
    var path: Str = resource_path
    while not path.is_empty() {
      _ = found.add(path)
      path = split_path(path).0
    }
  }

  var paths = found.keys(), rng = random.new(draft.build), ids = Map<Text, u32>()
  rng.shuffle(edit paths)
  first_id = rng.below(100)
  for index, path in take paths { ids[path] = u32(first_id + index) }
  ids
}

type Packer {
  ids: Map<Text, u32>,
  members: Map<Text, List<Text>>,        // The paths in each table.
  payloads: Map<List<u8>, u32> = Map(),  // Equal payloads are stored once, as are equal strings.
  strings: Map<List<u8>, u32> = Map(),
  entries: List<u8> = [],
}

fn position_in(edit pool: Map<List<u8>, u32>, bytes: [u8]) -> u32 {
  next = u32(pool.size)
  pool.get_or_insert(bytes, next)
}

fn Packer.member_count(self, table_path: Str) -> u32 { u32(@members.get(table_path)?.size else 0) }

fn Packer.add_table(edit self, table_path: Str, resources: Map<Text, Body>) {
  members = copy (@members.get(table_path) else return)
  for path in members {
    (tag, value) = match resources.get(path) {
      none => (Tag.nested_table, @member_count(path))
      some(:payload(bytes)) => (Tag.payload, position_in(edit @payloads, bytes))
      some(:string(text)) => (Tag.string, position_in(edit @strings, text))
      some(:alias(target)) => (Tag.alias, @ids.get(target) else panic("an alias has a target"))
    }

    for number in [@ids[path], u32(Int(tag)), value] { @entries.put_le32(number) }
    if tag == :nested_table { @add_table(path, resources) }
  }
}

fn put_blob(edit out: List<u8>, bytes: [u8]) {
  out.put_le32(u32(bytes.size))
  out.extend(bytes)
}

fn pad(edit out: List<u8>, alignment: u32) { out.grow_to(out.size.round_up(alignment), 0) }

pub fn pack(draft: Draft) -> Packed {
  ids = draw_ids(draft)
  var names = "build {draft.build}\n", members = Map<Text, List<Text>>()
  for path, id in ids {
    (table_path, name) = split_path(path)
    names.add("{id} {name}\n")
    members.get_or_insert(table_path, []).push(path)
  }

  var packer = Packer { ids, members }
  packer.add_table("", draft.resources)
  for bytes in draft.leftovers { _ = position_in(edit packer.payloads, bytes) }

  var out = copy bundle.magic.bytes
  out.put_le32(draft.build)
  out.put_le32(draft.alignment)
  out.put_le32(u32(packer.payloads.size))
  out.put_le32(u32(packer.strings.size))
  out.put_le32(packer.member_count(""))
  pad(edit out, draft.alignment)
  for bytes, _ in packer.payloads {
    put_blob(edit out, bytes)
    pad(edit out, draft.alignment)
  }

  for bytes, _ in packer.strings { put_blob(edit out, bytes) }
  out.extend(packer.entries)
  Packed { bundle: out, names }
}
