// Works out what `bill` charges or credits each resource for the copies that came or went.
import ./ledger { Ledger }

// The bytes of one release's unpaired copies, and what each of its resources pays for them.
pub data CopyCosts { total: Int, shares: List<Int> }

// Divides each unpaired copy and its padding, as one amount, among its users. `is_paired` has a
// flag for each part.
pub fn divide_unpaired(books: Ledger, is_paired: [Bool]) -> CopyCosts {
  claim result.shares.size == books.accounts.size and result.shares.sum() == result.total
  claim every user, share in result.shares {
    share >= 0 and if is_paired.get(books.copies[user]) == true { share == 0 }
  }

  var users = List.filled(books.parts.size, List<Size>())
  for user, position in books.copies {
    invariant every at, found in users {
      every later, each in found {
        each < user
          and books.copies[each] == at
          and is_paired.get(at) == false
          and every earlier in 0..later { found[earlier] < each }
      }
    }

    if not is_paired[position] { users[position].push(user) }
  }

  var total = 0, shares = List.filled(books.accounts.size, 0)
  for position, payers in users {
    if payers.is_empty() { continue }
    part = books.parts[position]
    bytes = part.size + part.padding_after
    total += bytes
    for payment in ledger.divide(bytes, payers, books.accounts).payments {
      shares[payment.payer] += payment.bytes
    }
  }

  CopyCosts { total, shares }
}
