import ./bundle

fn example(build: u32) -> Draft {
  var draft = Draft { build, alignment: 8, leftovers: [copy "old".bytes] }
  draft.resources["icons/small/a"] = :payload("image".bytes)
  draft.resources["icons/b"] = :payload("image".bytes)
  draft.resources["c"] = :alias("icons/b")
  draft.resources["ok"] = :string("OK")
  draft.resources["yes"] = :string("OK")
  draft
}

test "a packed bundle reads back, with equal contents stored once" (build: u32) {
  packed = bundle.parse(pack(example(build)).bundle)
  expect packed.build == build and packed.tables.size == 2
  expect packed.resources.map(resource => resource.content.size).sorted() == [2, 2, 5, 5, 5]

  // The header, two padded payloads, a string and seven entries.
  expect packed.size == 24 + 16 + 8 + 6 + 7 * 12
}

test "the name list has every table and resource" {
  lines = pack(example(7)).names.lines().map(line => copy line)
  expect lines[0] == "build 7"
  expect lines[1..].filter_map(line => line.cut(' ').1).sorted().join(" ")
    == "a b c icons ok small yes"
}

test "another build has other ids" {
  expect pack(example(1)).names.cut('\n').1 != pack(example(2)).names.cut('\n').1
}

expect bundle.parse(pack(Draft { build: 1 }).bundle).size == 32
