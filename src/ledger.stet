// Divides the bytes of one bundle among the resources that use them.
part proofs/ledger

import ./bundle { Bundle, Content, CopyPosition, Kind }
import ./naming { Named, Resource, comes_before, needs }
import ./owners { Owner }

// What one resource pays for one part. `payer` is the resource's position.
pub data Payment { payer: Size, bytes: Size }

// A part of the bundle, and who pays for it. If nobody does, it's overhead.
pub data PaidPart {
  kind: Kind,
  padding_after: u32,
  size: Size,
  feature_count: Size,
  payments: List<Payment>,
}

// What one resource pays in all. A resource that was only renumbered has equal Accounts in two
// releases, which rule 3's claims rely on. So its copy, whose position changes with every build, is
// kept in `Ledger.copies` and not here.
pub data Account {
  path: Text,
  owner: Owner,
  content: Content,
  feature_count: Size,  // How many features use the stored copy of its content.
  share: Int,
}

pub type Ledger {
  pub readonly size: Size,
  pub readonly parts: List<PaidPart>,
  pub readonly accounts: List<Account>,     // One for each resource, in the same order.
  pub readonly copies: List<CopyPosition>,  // Each account's copy, in the same order again.
}
  claim @accounts.sum(account => account.share) + overhead_in(@parts) == @size
  claim @accounts.all_distinct(account => account.path)
  claim @copies.size == @accounts.size and are_grouped_by_feature(owners_of(@accounts))

  // A copy has one content.
  claim every a, first in @accounts {
    every b, second in @accounts {
      if @copies[a] == @copies[b] { first.content == second.content }
    }
  }

  // An account's share is what that resource pays for the parts, and nothing else.
  claim every payer, account in @accounts { account.share == charged_to(payer, @parts) }

pub spec fn overhead_in(parts: [PaidPart]) -> Int {
  parts.sum(part => if part.payments.size == 0 { part.size } else { 0 })
}

spec fn bytes_from(payer: Int, payments: [Payment]) -> Int {
  payments.sum(payment => if payment.payer == payer { payment.bytes } else { 0 })
}

spec fn charged_to(payer: Int, parts: [PaidPart]) -> Int {
  parts.sum(part => bytes_from(payer, part.payments))
}

// True if the part at this position is a copy of the content, and some resource uses it.
pub spec fn is_copy_of(content: Content, position: Int, books: Ledger) -> Bool {
  any user, account in books.accounts {
    account.content == content and books.copies.get(user) is some(used) and used == position
  }
}

// How many copies of the content the release uses.
pub spec fn copy_count(content: Content, books: Ledger) -> Int {
  range_list(0, books.parts.size).count(position => is_copy_of(content, position, books))
}

// True if each account stands for the resource at the same position.
pub spec fn are_accounts_of(accounts: [Account], resources: [Resource]) -> Bool {
  accounts.size == resources.size and every position, account in accounts {
    account.path == resources[position].path
      and account.owner == resources[position].owner
      and account.content == resources[position].content
  }
}

pub fn PaidPart.overhead(self) -> Size {
  if @payments.is_empty() { @size } else { 0 }
}

pub fn Ledger.overhead(self) -> Int {
  claim result == overhead_in(@parts)

  @parts.sum(part => part.overhead())
}

pub fn Ledger.overhead_of(self, kind: Kind) -> Int {
  @parts.sum(part => if part.kind == kind { part.overhead() } else { 0 })
}

// Splits bytes as evenly as they'll go. The first shares get the odd bytes.
fn split(bytes: Size, count: Size) -> List<Size> {
  require count > 0

  claim result.size == count and result.sum() == bytes
  claim every a in result {
    every b in result { a <= b + 1 }
  }

  claim every later in 0..count {
    every earlier in 0..later { result[earlier] >= result[later] }
  }

  var shares = List<Size>()
  for index in 0..count {
    invariant shares.sum() == index * (bytes / count) + min(index, bytes % count)

    shares.push(bytes / count + if index < bytes % count { 1 } else { 0 })
  }

  shares
}

spec fn owners_of(accounts: [Account]) -> [Owner] { accounts.map(account => account.owner) }

spec fn feature_at(owner_list: [Owner], position: Int) -> Str {
  owner = owner_list.get(position) else return ""
  owner.feature
}

// What a feature pays, through all of its resources.
spec fn paid_by(feature: Str, payments: [Payment], owner_list: [Owner]) -> Int {
  payments.sum(each => if feature_at(owner_list, each.payer) == feature { each.bytes } else { 0 })
}

pub data Division { feature_count: Size, payments: List<Payment> }

// Splits bytes among the features that use them, and then each feature's share among its resources.
pub fn divide(bytes: Size, users: [Size], accounts: [Account]) -> Division {
  proved require every user in users { user < accounts.size }
  proved require are_features_together(users, owners_of(accounts))

  spec owner_list = owners_of(accounts)
  claim users.is_empty() or result.payments.sum(payment => payment.bytes) == bytes
  claim result.payments.is_empty() == users.is_empty()

  // Only the users pay, and their features pay the same to within a byte.
  claim every payment in result.payments { users.has(payment.payer) }
  claim every a in users {
    every b in users {
      paid_by(feature_at(owner_list, a), result.payments, owner_list)
        <= paid_by(feature_at(owner_list, b), result.payments, owner_list) + 1
    }
  }

  // The odd bytes go to the features of the first users.
  claim every later in 0..users.size {
    every earlier in 0..later {
      paid_by(feature_at(owner_list, users[earlier]), result.payments, owner_list)
        >= paid_by(feature_at(owner_list, users[later]), result.payments, owner_list)
    }
  }

  features = users.chunks_by(user => accounts[user].owner.feature[..])
  prove features == users.chunks_by(user => feature_at(owner_list, user))
  proof runs_are_features(users, owner_list)
  var payments = List<Payment>()
  if not features.is_empty() {
    feature_shares = split(bytes, features.size)
    for index, payers in features {
      invariant every at, run in features {
        paid_by(feature_at(owner_list, run[0]), payments, owner_list)
          == if at < index { feature_shares[at] } else { 0 }
      }

      own = divide_evenly(feature_shares[index], payers)
      prove every payment in own {
        feature_at(owner_list, payment.payer) == feature_at(owner_list, payers[0])
      }

      prove every run in features {
        paid_by(feature_at(owner_list, run[0]), own, owner_list)
          == if feature_at(owner_list, run[0]) == feature_at(owner_list, payers[0]) {
            feature_shares[index]
          } else {
            0
          }
      }

      payments.append(own)
    }
  }

  Division { feature_count: features.size, payments }
}

fn divide_evenly(bytes: Size, payers: [Size]) -> List<Payment> {
  claim result.sum(payment => payment.bytes) == bytes and not result.is_empty()
  claim every payment in result { payers.has(payment.payer) }

  shares = split(bytes, payers.size)
  var payments = List<Payment>()
  for index, payer in payers { payments.push(Payment { payer, bytes: shares[index] }) }

  payments
}

fn users_of_parts(part_count: Size, resources: [Resource]) -> List<List<Size>> {
  claim result.size == part_count
  claim every part, users in result { are_users_of(part, users, resources) }

  var users = List.filled(part_count, List<Size>())
  for position, resource in resources {
    for index, part in resource.entry_parts {
      invariant every each, found in users {
        every user in found { user <= position and needs(resources[user], each) }
      }

      invariant every done in resource.entry_parts[..index] {
        done < part_count and users[done].has(position)
      }

      invariant every found in users {
        every later in 0..found.size {
          every earlier in 0..later { found[earlier] <= found[later] }
        }
      }

      users[part].push(position)
    }

    users[resource.copy_part].push(position)
  }

  users
}

// Rule 5, for the part at this position. The features that need it pay for all of it, in shares
// that differ by at most a byte, and no other resource pays. It's overhead only if nothing needs
// it.
pub spec fn is_fair(part: PaidPart, position: Int, resources: [Resource]) -> Bool {
  owner_list = resources.map(resource => resource.owner)
  (every payment in part.payments {
    payment.payer < resources.size and needs(resources[payment.payer], position)
  })
    and (every resource in resources {
      if needs(resource, position) {
        part.payments.sum(payment => payment.bytes) == part.size and part.payments.size > 0
      }
    })
    and every a in resources {
      every b in resources {
        if needs(a, position) and needs(b, position) {
          paid_by(a.owner.feature, part.payments, owner_list)
            <= paid_by(b.owner.feature, part.payments, owner_list) + 1
        }
      }
    }
}

// True if no feature pays more for the part at this position than one that comes before it.
pub spec fn has_odd_bytes_first(part: PaidPart, position: Int, resources: [Resource]) -> Bool {
  owner_list = resources.map(resource => resource.owner)
  every a in resources {
    every b in resources {
      if needs(a, position) and needs(b, position) and comes_before(a.owner, b.owner) {
        paid_by(a.owner.feature, part.payments, owner_list)
          >= paid_by(b.owner.feature, part.payments, owner_list)
      }
    }
  }
}

pub fn Ledger.new(packed: Bundle, named: Named) -> Ledger {
  claim result.size == packed.size and result.parts.size == packed.parts.size
  claim are_accounts_of(result.accounts, named.resources)
  claim every position, part in result.parts {
    part.size == packed.parts[position].size and is_fair(part, position, named.resources)
  }

  claim every position, part in result.parts {
    part.kind == packed.parts[position].kind
      and part.padding_after == packed.parts[position].padding_after
  }

  claim every position, part in result.parts {
    has_odd_bytes_first(part, position, named.resources)
  }

  resources = named.resources
  users = users_of_parts(packed.parts.size, resources)
  var parts = List<PaidPart>()
  var accounts = resources.map(resource => Account {
    path: resource.path,
    owner: resource.owner,
    content: resource.content,
    feature_count: 0,
    share: 0,
  })

  for position, part in packed.parts {
    invariant accounts.sum(account => account.share) + overhead_in(parts)
      == packed.parts[..position].sum(each => each.size)

    prove owners_of(accounts) == resources.map(resource => resource.owner)
    Division { feature_count, payments } = divide(part.size, users[position], accounts)
    paid = PaidPart {
      kind: part.kind,
      padding_after: part.padding_after,
      size: part.size,
      feature_count,
      payments,
    }

    prove is_fair(paid, position, resources)
    prove has_odd_bytes_first(paid, position, resources)
    charge(edit accounts, paid)
    parts.push(paid)
  }

  copies = resources.map(resource => resource.copy_part)
  Ledger { size: packed.size, parts, accounts, copies }
}

fn charge(edit accounts: List<Account>, part: PaidPart) {
  claim accounts.sum(account => account.share)
    == (old accounts).sum(account => account.share) + part.payments.sum(payment => payment.bytes)

  claim accounts.size == (old accounts).size
  claim every payer, was in old accounts {
    accounts[payer].share == was.share + bytes_from(payer, part.payments)
      and accounts[payer].path == was.path
      and accounts[payer].owner == was.owner
      and accounts[payer].content == was.content
  }

  for payment in part.payments {
    edit account = accounts[payment.payer]
    account.share += payment.bytes
    if part.kind is :payload | :string { account.feature_count = part.feature_count }
  }
}
