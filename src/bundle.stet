// Reads a bundle, as FORMAT.md describes it, and cuts it into parts that cover every byte once.
import sha256

pub const magic = "RSB1"
pub const max_table_depth = 64
pub const entry_size = 12

// An entry's tag is the position of its case here.
pub type Tag = nested_table | payload | string | alias

pub table Kind | label: Str {
  header       | "header"
  padding      | "padding"
  table_entry  | "table"
  entry        | "entry"
  string       | "string"
  payload      | "payload"
}

// A run of bytes that is paid for as a whole. A payload or a string includes its size field.
// Padding is a part of its own, and the part that it follows has its size in `padding_after`.
pub data Part { kind: Kind, padding_after: u32 = 0, size: Size }

spec fn is_padding_noted(parts: [Part]) -> Bool {
  every position, part in parts {
    part.padding_after
      == if parts.get(position + 1) is some(next) and next.kind == :padding { next.size } else { 0 }
  }
}

// What a resource holds. Two resources hold the same bytes if their Contents are equal.
pub data Content { size: Size, digest: [u8; 32] }

// A table's place in `Bundle.parts`. Its own entry is at `start`, and the entries that it holds, at
// any depth, come after that and before `end`.
pub data Span { start: Size, end: Size }

// `parent` is a position in `Bundle.tables`, or none for the top table.
pub data Table { id: u32, parent: Size?, span: Span }

// A *copy* is a stored payload or string that some resource uses. Several resources may share one,
// and a bundle may have several of one content. It's known by its position in `Bundle.parts`.
pub type CopyPosition = Size

// Loading a resource reads its entries and its copy.
pub data Resource {
  id: u32,
  parent: Size?,
  content: Content,
  entry_parts: List<Size>,  // In `Bundle.parts`, its own entry, and its target's if it's an alias.
  copy_part: CopyPosition,
}

pub type Bundle {
  pub readonly build: u32,
  pub readonly size: Size,
  pub readonly parts: List<Part>,    // These are in the file's order.
  pub readonly tables: List<Table>,  // A table comes after its parent.
  pub readonly resources: List<Resource>,
}
  claim @parts.sum(part => part.size) == @size
  claim is_padding_noted(@parts)

  // A copy has one content.
  claim every a in @resources {
    every b in @resources {
      if a.copy_part == b.copy_part { a.content == b.content }
    }
  }

pub table Problem | message: Str {
  not_a_bundle    | "this isn't a resource bundle"
  cut_short       | "the file ends too soon"
  bad_alignment   | "the alignment isn't a power of two"
  bad_padding     | "the padding isn't all zeros"
  bad_string      | "a string isn't UTF-8"
  bad_tag         | "an entry has an unknown tag"
  repeated_id     | "an entry has the same id as an earlier one"
  too_deep        | "the tables are nested more than 64 deep"
  missing_content | "an entry points at a payload or string that isn't there"
  bad_alias       | "an alias doesn't point at a payload's or a string's entry"
  trailing_bytes  | "there are bytes after the last entry"
}

pub data Damage { offset: Size, problem: Problem }

// The only way forward through the file is `next_part`, so no byte is skipped or counted twice.
type Reader { bytes: [u8], offset: Size = 0, parts: List<Part> = [] }
  claim @offset <= @bytes.size and @parts.sum(part => part.size) == @offset
  claim is_padding_noted(@parts)

fn Reader.next_part(edit self, kind: Kind, size: Int) -> [u8] {
  require size >= 0

  start = @offset
  if size > @bytes.size - start { fail Damage { offset: start, problem: :cut_short } }
  if kind == :padding and edit @parts.last() is some(padded) { padded.padding_after = u32(size) }
  @parts.push(Part { kind, size })
  @offset += size
  @bytes[start..@offset]
}

// Returns the number that starts `ahead` bytes into the next part.
fn Reader.peek(self, ahead: u8) -> u32 {
  @bytes.le32(@offset + ahead) else fail Damage { offset: @offset, problem: :cut_short }
}

fn Reader.skip_padding(edit self, alignment: u32) {
  require alignment > 0

  offset = @offset
  size = offset.round_up(alignment) - offset
  if size > 0 and @next_part(:padding, size).any(byte => byte != 0) {
    fail Damage { offset, problem: :bad_padding }
  }
}

// A payload or a string, whether or not it's used.
data Blob { part: Size, content: Content }

// True if each blob is a part of its own, from `start` up to but not including `end`.
spec fn are_between(start: Int, end: Int, blobs: [Blob]) -> Bool {
  blobs.all_distinct(blob => blob.part) and every blob in blobs { start <= blob.part < end }
}

fn Reader.next_blob(edit self, kind: Kind) -> Blob {
  offset = @offset
  part = @parts.size
  bytes = @next_part(kind, 4 + Int(@peek(0)))[4..]
  if kind == :string and bytes.utf8() is none { fail Damage { offset, problem: :bad_string } }
  Blob { part, content: Content { size: bytes.size, digest: sha256.sha256(bytes) } }
}

data Entry { id: u32, tag: Tag, value: u32, parent: Size?, part: Size, offset: Size }

fn Reader.next_entry(edit self, parent: Size?) -> Entry {
  offset = @offset
  tag = Tag.all.get(@peek(4)) else fail Damage { offset, problem: :bad_tag }
  entry = Entry { id: @peek(0), tag, value: @peek(8), parent, part: @parts.size, offset }
  _ = @next_part(if tag == :nested_table { :table_entry } else { :entry }, entry_size)
  entry
}

// A table whose entries are still being read.
data OpenTable { position: Size?, entries_left: u32 }

// Every entry by its id, and the tables among them.
data Directory { entries: Map<u32, Entry>, tables: List<Table> }

fn Reader.read_directory(edit self, top_count: u32) -> Directory {
  claim @bytes == old @bytes

  var directory = Directory { entries: Map(), tables: [] }
  var open: List<OpenTable> = [OpenTable { position: none, entries_left: top_count }]
  while open.pop() is some(current) {
    if current.entries_left == 0 {
      if current.position is some(position) { directory.tables[position].span.end = @parts.size }
      continue
    }

    open.push(OpenTable { ..current, entries_left: current.entries_left - 1 })

    entry = @next_entry(current.position)
    if directory.entries.has(entry.id) { fail entry.damage(:repeated_id) }
    directory.entries[entry.id] = entry
    if entry.tag == :nested_table {
      if open.size > max_table_depth { fail entry.damage(:too_deep) }
      open.push(OpenTable { position: directory.tables.size, entries_left: entry.value })
      span = Span { start: entry.part, end: @parts.size }
      directory.tables.push(Table { id: entry.id, parent: entry.parent, span })
    }
  }

  directory
}

fn Entry.damage(self, problem: Problem) -> Damage { Damage { offset: @offset, problem } }

spec fn reads_one_of(blobs: [Blob], resource: Resource) -> Bool {
  any blob in blobs {
    resource.copy_part == blob.part and resource.content == blob.content
  }
}

// Follows an entry to its content. Returns none for a table.
fn resolve(entry: Entry, directory: Directory, payloads: [Blob], strings: [Blob]) -> Resource? {
  claim if succeeds and result is some(resource) {
    reads_one_of(payloads, resource) or reads_one_of(strings, resource)
  }

  if entry.tag == :nested_table { return none }

  var entry_parts: List<Size> = [entry.part], target = entry
  if entry.tag == :alias {
    target = directory.entries.get(entry.value) else fail entry.damage(:bad_alias)
    entry_parts.push(target.part)
  }

  blobs = match target.tag {
    :payload => payloads
    :string => strings
    :nested_table | :alias => fail entry.damage(:bad_alias)
  }

  blob = blobs.get(target.value) else fail target.damage(:missing_content)
  Resource {
    id: entry.id,
    parent: entry.parent,
    content: blob.content,
    entry_parts,
    copy_part: blob.part,
  }
}

pub fn parse(bytes: [u8]) -> Bundle {
  claim if succeeds { result.size == bytes.size }

  if not bytes.starts_with(magic) { fail Damage { offset: 0, problem: :not_a_bundle } }
  var reader = Reader { bytes }
  build = reader.peek(4)
  alignment = reader.peek(8)
  payload_count = reader.peek(12)
  string_count = reader.peek(16)
  top_count = reader.peek(20)
  if not alignment.is_power_of_two() { fail Damage { offset: 8, problem: :bad_alignment } }
  _ = reader.next_part(:header, 24)
  reader.skip_padding(alignment)

  var payloads = List<Blob>(), strings = List<Blob>()
  for _ in 0..payload_count {
    invariant are_between(0, reader.parts.size, payloads)

    payloads.push(reader.next_blob(:payload))
    reader.skip_padding(alignment)
  }

  spec pool_start = reader.parts.size
  for _ in 0..string_count {
    invariant pool_start <= reader.parts.size
      and are_between(pool_start, reader.parts.size, strings)

    strings.push(reader.next_blob(:string))
  }

  directory = reader.read_directory(top_count)
  if reader.offset < bytes.size {
    fail Damage { offset: reader.offset, problem: :trailing_bytes }
  }

  resources =
    directory.entries.filter_map((_, entry) => resolve(entry, directory, payloads, strings))
  prove every each in resources { reads_one_of(payloads, each) or reads_one_of(strings, each) }
  Bundle { build, size: bytes.size, parts: reader.parts, tables: directory.tables, resources }
}
