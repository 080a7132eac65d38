// Reads a name list, which says what each id of one build stands for.
import ./word_lines { BadList }

pub data Names { build: u32, by_id: Map<u32, Text> }

fn parse_u32(word: Str) -> u32? { u32.of(try word.to_u64()) }

pub fn parse(text: Str) -> Names {
  no_build = "expected `build NUMBER` first"

  var build: u32? = none, by_id = Map<u32, Text>()
  word_lines.each_line(text, (line, words) => {
    if build is none {
      ["build", digits] = words else fail BadList { line, message: no_build }
      build = parse_u32(digits) else fail BadList { line, message: no_build }
      return
    }

    [digits, name] = words else fail BadList { line, message: "expected `ID NAME`" }
    id = parse_u32(digits) else fail BadList { line, message: "{digits} isn't an id" }
    if name.has('/') {
      fail BadList { line, message: "the name {name} has a slash" }
    }

    if by_id.has(id) { fail BadList { line, message: "id {id} already has a name" } }

    by_id[id] = name
  })

  Names { build: build else fail BadList { line: 1, message: no_build }, by_id }
}

test "a list gives a build and a name for each id" {
  names = parse("# made by the build\nbuild 41\n7 gear.svg\n4294967295 réglages\n")
  expect names.build == 41 and names.by_id.size == 2
  expect names.by_id[7] == "gear.svg" and names.by_id[4294967295] == "réglages"
}

test "a list has to begin with its build" {
  expect parse(each("", "7 a", "build", "build x", "build 4294967296")) fails BadList {
    line: 1,
    ..,
  }
}

test "a mistake is reported with its line" {
  line = each("8", "8 a b", "8 a # b", "-8 a", "4294967296 a", "8 a/b", "7 b", "build 2")
  expect parse("build 1\n7 a\n{line}") fails BadList { line: 3, .. }
}
