import ./fixtures { draft_of, ledger_of, payload }

fn costs_in(books: Ledger, paired: [Size] = []) -> CopyCosts {
  divide_unpaired(books, List.filled_by(books.parts.size, position => paired.has(position)))
}

test "a copy and its padding are divided as one amount, and an alias is one of its users" {
  // Apart, 5 bytes and 11 of padding would be 3 + 6 for desktop, and 2 + 5 for media.
  icon = payload(5)
  books = ledger_of(draft_of([("tabs/a", icon), ("tabs/b", :alias("tabs/a")), ("video/a", icon)]))
  expect costs_in(books) == CopyCosts { total: 16, shares: [4, 4, 8] }
}

test "nobody pays for a paired copy, an unused payload or the header's padding" {
  var draft = draft_of([("tabs/icon", payload(100)), ("video/title", :string("Play"))])
  draft.leftovers.push("leftover".bytes)
  books = ledger_of(draft)
  expect costs_in(books) == CopyCosts { total: 120, shares: [112, 8] }
  expect costs_in(books, [books.copies[0]]) == CopyCosts { total: 8, shares: [0, 8] }
}
