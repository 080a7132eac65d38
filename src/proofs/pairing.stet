// The terms and the lemma that the proof of rule 8 counts copies with.
part of pairing

spec fn unpaired_count(content: Content, books: Ledger, is_paired: [Bool]) -> Int {
  range_list(0, books.parts.size).count(position => {
    is_copy_of(content, position, books) and is_paired.get(position) != true
  })
}

spec fn listed_under(content: Content, copies: Map<Content, List<Size>>) -> [Size] {
  copies.get(content) else []
}

spec fn are_paired(copies: [Size], is_paired: [Bool]) -> Bool {
  every position in copies { is_paired.get(position) == true }
}

spec fn keeps_flags(earlier: [Bool], later: [Bool]) -> Bool {
  later.size == earlier.size and every at, flag in earlier { later[at] or not flag }
}

// True if each content has as many paired copies in one release as in the other.
spec fn is_even(paired: Paired, before: Ledger, after: Ledger) -> Bool {
  every content: Content {
    copy_count(content, before) - unpaired_count(content, before, paired.before)
      == copy_count(content, after) - unpaired_count(content, after, paired.after)
  }
}

// Pairing a resource's copy leaves one fewer of its content, and as many of any other.
proof fn one_fewer(user: Int, books: Ledger, is_paired: [Bool]) {
  require 0 <= user < books.accounts.size and is_paired.size == books.parts.size
  require is_paired.get(books.copies[user]) == false

  spec position = books.copies[user]
  spec marked = is_paired.with_item_at(position, true)
  claim every content: Content {
    unpaired_count(content, books, marked)
      == unpaired_count(content, books, is_paired) - Int(content == books.accounts[user].content)
  } by {
    count_differs_at(
      range_list(0, books.parts.size),
      position,
      at => is_copy_of(content, at, books) and is_paired.get(at) != true,
      at => is_copy_of(content, at, books) and marked.get(at) != true,
    )
  }
}
