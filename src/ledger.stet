// Divides the bytes of one bundle among the resources that use them.
import ./bundle { Bundle, Content, Kind }
import ./naming { Resource }
import ./owners { Owner }

// What one resource pays for one part. `payer` is the resource's position.
pub data Payment { payer: Size, bytes: Size }

// A part of the bundle, and who pays for it. If nobody does, it's overhead.
pub data PaidPart { kind: Kind, size: Size, feature_count: Size, payments: List<Payment> }

// What one resource pays in all.
pub data Account {
  path: Text,
  owner: Owner,
  content: Content,
  feature_count: Size,  // How many features use the stored copy of its content.
  share: Int,
}

pub type Ledger {
  pub readonly size: Size,
  pub readonly parts: List<PaidPart>,
  pub readonly accounts: List<Account>,  // One for each resource, in the same order.
}
  claim @accounts.sum(account => account.share) + overhead_in(@parts) == @size

spec fn overhead_in(parts: [PaidPart]) -> Int { parts.sum(part => part.overhead()) }

pub fn PaidPart.overhead(self) -> Size {
  if @payments.is_empty() { @size } else { 0 }
}

pub fn Ledger.overhead(self) -> Int {
  claim result == overhead_in(@parts)

  @parts.sum(part => part.overhead())
}

pub fn Ledger.overhead_of(self, kind: Kind) -> Int {
  @parts.sum(part => if part.kind == kind { part.overhead() } else { 0 })
}

// Splits bytes as evenly as they'll go. The first shares get the odd bytes.
fn split(bytes: Size, count: Size) -> List<Size> {
  require count > 0

  claim result.size == count and result.sum() == bytes
  claim every a in result {
    every b in result { a <= b + 1 }
  }

  var shares = List<Size>()
  for index in 0..count {
    invariant shares.sum() == index * (bytes / count) + min(index, bytes % count)

    shares.push(bytes / count + if index < bytes % count { 1 } else { 0 })
  }

  shares
}

// Splits a part among the features that use it, and then each feature's share among its resources.
// A feature's users have to be next to each other.
fn divide(part: bundle.Part, users: [Size], resources: [Resource]) -> PaidPart {
  claim result.payments.sum(payment => payment.bytes) + result.overhead() == part.size

  features = users.chunks_by(user => resources[user].owner.feature[..])
  var payments = List<Payment>()
  if not features.is_empty() {
    feature_shares = split(part.size, features.size)
    for index, payers in features {
      payments.append(divide_evenly(feature_shares[index], payers))
    }
  }

  PaidPart { kind: part.kind, size: part.size, feature_count: features.size, payments }
}

fn divide_evenly(bytes: Size, payers: [Size]) -> List<Payment> {
  claim result.sum(payment => payment.bytes) == bytes and not result.is_empty()

  shares = split(bytes, payers.size)
  var payments = List<Payment>()
  for index, payer in payers { payments.push(Payment { payer, bytes: shares[index] }) }

  payments
}

// The resources have to be sorted by feature, as `naming` leaves them.
pub fn Ledger.new(packed: Bundle, resources: [Resource]) -> Ledger {
  claim result.size == packed.size

  var users = List.filled(packed.parts.size, List<Size>())
  for position, resource in resources {
    for part in resource.parts { users[part].push(position) }
  }

  var parts = List<PaidPart>()
  var accounts = resources.map(resource => Account {
    path: resource.path,
    owner: resource.owner,
    content: resource.content,
    feature_count: 0,
    share: 0,
  })

  for position, part in packed.parts {
    invariant accounts.sum(account => account.share) + overhead_in(parts)
      == packed.parts[..position].sum(each => each.size)

    paid = divide(part, users[position], resources)
    charge(edit accounts, paid)
    parts.push(paid)
  }

  Ledger { size: packed.size, parts, accounts }
}

fn charge(edit accounts: List<Account>, part: PaidPart) {
  claim accounts.sum(account => account.share)
    == (old accounts).sum(account => account.share) + part.payments.sum(payment => payment.bytes)

  for payment in part.payments {
    edit account = accounts[payment.payer]
    account.share += payment.bytes
    if part.kind is :payload | :string { account.feature_count = part.feature_count }
  }
}
