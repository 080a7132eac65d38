// These bundles are written out by hand from FORMAT.md.

fn numbers(values: [u32]) -> List<u8> {
  var bytes = List<u8>()
  for value in values { bytes.put_le32(value) }
  bytes
}

// A payload at 24, its padding at 33, a string at 40, and then the entries from 46.
fn bundle_with(top_count: u32, entries: [u32]) -> List<u8> {
  concat([
    "RSB1",
    numbers([77, 8, 1, 1, top_count]),
    numbers([5]),
    "image\0\0\0\0\0\0\0",
    numbers([2]),
    "OK",
    numbers(entries),
  ])
}

// Alias 40 comes before its target, 20, which is in table 10 with string 30.
fn example() -> List<u8> { bundle_with(2, [40, 3, 20, 10, 0, 2, 20, 1, 0, 30, 2, 0]) }

test "a bundle is cut into parts" {
  bundle = parse(example())
  expect bundle.build == 77 and bundle.size == 94
  expect bundle.parts.map(part => "{part.kind.label} {part.size}").join(", ")
    == "header 24, payload 9, padding 7, string 6, entry 12, table 12, entry 12, entry 12"
  expect bundle.tables == [Table { id: 10, parent: none }]
}

test "a resource lists the parts that it needs" {
  [alias, image, label] = parse(example()).resources else panic("there are three resources")
  expect alias.id == 40 and alias.parent is none and alias.parts == [4, 6, 1]
  expect image.id == 20 and image.parent == 0 and image.parts == [6, 1]
  expect label.id == 30 and label.parent == 0 and label.parts == [7, 3]
  expect alias.content == image.content and image.content.size == 5 and label.content.size == 2
}

test "a bundle may be empty" {
  expect parse(concat(["RSB1", numbers([1, 1, 0, 0, 0])])).parts.size == 1
}

test "a bundle that's cut short anywhere is refused" {
  expect parse(example()[..each(4..94)]) fails Damage { problem: :cut_short, .. }
}

fn example_with(offset: Size, byte: u8) -> List<u8> {
  var bytes = example()
  bytes[offset] = byte
  bytes
}

test "damage is reported with its place" {
  expect parse("") fails Damage { offset: 0, problem: :not_a_bundle }
  expect parse(example_with(8, each(0, 12))) fails Damage { offset: 8, problem: :bad_alignment }
  expect parse(example_with(27, 0xff)) fails Damage { offset: 24, problem: :cut_short }
  expect parse(example_with(39, 1)) fails Damage { offset: 33, problem: :bad_padding }
  expect parse(example_with(44, 0xff)) fails Damage { offset: 40, problem: :bad_string }
  expect parse(concat([example(), "\0"])) fails Damage { offset: 94, problem: :trailing_bytes }
  expect parse(bundle_with(1, [1, 4, 0])) fails Damage { offset: 46, problem: :bad_tag }
  expect parse(bundle_with(1, [1, each(1, 2), 1])) fails Damage {
    offset: 46,
    problem: :missing_content,
  }

  expect parse(bundle_with(2, [1, 1, 0, 1, 2, 0])) fails Damage {
    offset: 58,
    problem: :repeated_id,
  }
}

test "an alias can't point at itself, an alias, a table or nothing" {
  entries: List<u32> = [1, 3, each(1, 2, 3, 99), 2, 3, 4, 3, 0, 0, 4, 1, 0]
  expect parse(bundle_with(4, entries)) fails Damage { offset: 46, problem: :bad_alias }
}

fn nested(depth: u32) -> List<u8> {
  var entries = List<u32>()
  for id in 0..depth { entries.extend([id, 0, 1]) }
  entries.extend([depth, 1, 0])
  bundle_with(1, entries)
}

test "tables nest 64 deep and no deeper" {
  expect parse(nested(64)).tables[63] == Table { id: 63, parent: 62 }
  expect parse(nested(65)) fails Damage { problem: :too_deep, .. }
}
