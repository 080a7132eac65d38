// These bundles are written out by hand from FORMAT.md, apart from the generated ones at the end.
import random
import ./plans

fn numbers(values: [u32]) -> List<u8> {
  var bytes = List<u8>()
  for value in values { bytes.put_le32(value) }
  bytes
}

// A payload at 24, its padding at 33, a string at 40, and then the entries from 46.
fn bundle_with(top_count: u32, entries: [u32]) -> List<u8> {
  concat([
    "RSB1",
    numbers([77, 8, 1, 1, top_count]),
    numbers([5]),
    "image\0\0\0\0\0\0\0",
    numbers([2]),
    "OK",
    numbers(entries),
  ])
}

// Alias 40 comes before its target, 20, which is in table 10 with string 30.
fn example() -> List<u8> { bundle_with(2, [40, 3, 20, 10, 0, 2, 20, 1, 0, 30, 2, 0]) }

test "a bundle is cut into parts" {
  bundle = parse(example())
  expect bundle.build == 77 and bundle.size == 94
  expect bundle.parts.map(part => "{part.kind.label} {part.size}").join(", ")
    == "header 24, payload 9, padding 7, string 6, entry 12, table 12, entry 12, entry 12"
  expect bundle.parts.map(part => part.padding_after) == [0, 7, 0, 0, 0, 0, 0, 0]
  expect bundle.tables == [Table { id: 10, parent: none, span: Span { start: 5, end: 8 } }]
}

test "a resource lists the parts that it needs" {
  [alias, image, label] = parse(example()).resources else panic("there are three resources")
  expect alias.id == 40
    and alias.parent is none
    and (alias.entry_parts, alias.copy_part) == ([4, 6], 1)
  expect image.id == 20 and image.parent == 0 and (image.entry_parts, image.copy_part) == ([6], 1)
  expect label.id == 30 and label.parent == 0 and (label.entry_parts, label.copy_part) == ([7], 3)
  expect alias.content == image.content and image.content.size == 5 and label.content.size == 2
}

test "a bundle may be empty" {
  expect parse(concat(["RSB1", numbers([1, 1, 0, 0, 0])])).parts.size == 1
}

test "a bundle that's cut short anywhere is refused" {
  expect parse(example()[..each(4..94)]) fails Damage { problem: :cut_short, .. }
}

fn example_with(offset: Size, byte: u8) -> List<u8> {
  var bytes = example()
  bytes[offset] = byte
  bytes
}

test "damage is reported with its place" {
  expect parse("") fails Damage { offset: 0, problem: :not_a_bundle }
  expect parse(example_with(8, each(0, 12))) fails Damage { offset: 8, problem: :bad_alignment }
  expect parse(example_with(27, 0xff)) fails Damage { offset: 24, problem: :cut_short }
  expect parse(example_with(39, 1)) fails Damage { offset: 33, problem: :bad_padding }
  expect parse(example_with(44, 0xff)) fails Damage { offset: 40, problem: :bad_string }
  expect parse(concat([example(), "\0"])) fails Damage { offset: 94, problem: :trailing_bytes }
  expect parse(bundle_with(1, [1, 4, 0])) fails Damage { offset: 46, problem: :bad_tag }
  expect parse(bundle_with(1, [1, each(1, 2), 1])) fails Damage {
    offset: 46,
    problem: :missing_content,
  }

  expect parse(bundle_with(2, [1, 1, 0, 1, 2, 0])) fails Damage {
    offset: 58,
    problem: :repeated_id,
  }
}

test "an alias can't point at itself, an alias, a table or nothing" {
  entries: List<u32> = [1, 3, each(1, 2, 3, 99), 2, 3, 4, 3, 0, 0, 4, 1, 0]
  expect parse(bundle_with(4, entries)) fails Damage { offset: 46, problem: :bad_alias }
}

fn nested(depth: u32) -> List<u8> {
  var entries = List<u32>()
  for id in 0..depth { entries.extend([id, 0, 1]) }
  entries.extend([depth, 1, 0])
  bundle_with(1, entries)
}

test "tables nest 64 deep and no deeper" {
  expect parse(nested(64)).tables[63]
    == Table { id: 63, parent: 62, span: Span { start: 67, end: 69 } }
  expect parse(nested(65)) fails Damage { problem: :too_deep, .. }
}

// A second reading of FORMAT.md, which only says yes or no. It leaves out the limit on nesting,
// since a plan has too few entries to reach it.
fn is_well_formed(bytes: [u8]) -> Bool {
  if bytes.size < 24 or not bytes.starts_with("RSB1") { return false }
  [_, _, alignment, payload_count, string_count, top_count] =
    words_in(bytes[..24]) else return false
  if not List.filled_by(32, power => 1 << power).has(alignment) { return false }

  var at = end_of_padding(bytes, 24, alignment) else return false
  for index in 0..payload_count + string_count {
    size = Int(bytes.le32(at) else return false)
    content = bytes.slice(at + 4, at + 4 + size) else return false
    at += 4 + size
    if index < payload_count {
      at = end_of_padding(bytes, at, alignment) else return false
    } else if content.utf8() is none {
      return false
    }
  }

  if (bytes.size - at) % 12 != 0 { return false }
  entries = bytes[at..].chunks(12).map(entry => words_in(entry))
  var entries_due = top_count
  for entry in entries {
    [id, tag, value] = entry else return false
    is_valid = match tag {
      0 => true
      1 => value < payload_count
      2 => value < string_count
      3 => entries.any(target => target[0] == value and target[1] is 1 | 2)
      else => false
    }

    if entries_due == 0 or not is_valid or entries.count(each => each[0] == id) > 1 { return false }
    entries_due += if tag == 0 { value - 1 } else { -1 }
  }

  entries_due == 0
}

fn words_in(bytes: [u8]) -> List<Int> {
  bytes.chunks(4).map(word => Int(word.le32(0) else panic("a word has four bytes")))
}

fn end_of_padding(bytes: [u8], from: Int, alignment: Int) -> Int? {
  var at = from
  while at % alignment != 0 {
    if bytes.get(at) != 0 { return none }
    at += 1
  }

  at
}

fn is_accepted(bytes: [u8]) -> Bool {
  _ = parse(bytes) catch _ { return false }
  true
}

test "a changed bundle is refused exactly if it breaks the format" (seed: u64) {
  whole = plans.draw(seed).files().bundle
  expect is_well_formed(whole) and is_accepted(whole)

  var rng = random.new(seed)
  for _ in 0..40 {
    // Most changes go near the ends, where the header and the entries are.
    near_start = rng.below(min(whole.size, 48))
    near_end = whole.size - 1 - rng.below(min(whole.size, 120))
    at = [near_start, near_end, rng.below(whole.size)][rng.below(3)]
    var bytes = copy whole
    match rng.below(8) {
      0 => bytes.truncate(at)
      1 => bytes.insert(at, 0)
      2 => _ = bytes.remove(at)
      3 => bytes[at] ^= u8(1 << rng.below(8))
      else => bytes[at] = u8(rng.below(5))
    }

    expect is_accepted(bytes) == is_well_formed(bytes)
  }
}

test "a bundle has no checksum, so damage inside a payload reads as other content" {
  expect parse(example_with(28, 'I')).resources[0].content != parse(example()).resources[0].content
}
