// Lists every byte of a bundle with whoever pays for it, as tab-separated values.
import ./ledger { Ledger }

// Passes `add` a line at a time. A shared part has a line for each resource that uses it.
pub fn write<E>(books: Ledger, add: fn([u8]) fails E) {
  add("offset\tsize\tkind\tshare\tteam\tfeature\tresource\n")
  var offset = 0
  for part in books.parts {
    place = "{offset}\t{part.size}\t{part.kind.label}"
    if part.payments.is_empty() { add("{place}\t{part.size}\t(overhead)\t-\t-\n") }
    for payment in part.payments {
      account = books.accounts[payment.payer]
      owner = account.owner
      add("{place}\t{payment.bytes}\t{owner.team}\t{owner.feature}\t{account.path}\n")
    }

    offset += part.size
  }
}
