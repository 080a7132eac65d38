import ./fixtures { spelled_out }
import ./matching
import ./plans { EntryValue }
import ./release { Release }

// Each resource is written as PATH=N, for payload N. The first two payloads have the same content.
// The owners put the accounts in the opposite order to the paths.
fn ledger_with(resources: Str) -> Ledger {
  entries = resources.words().map(word => {
    (path, digits) = word.cut('=')
    (path, EntryValue.payload(digits?.to_int() else panic("a resource has a payload")))
  })

  owners = "team art 0\nteam ui 0\nfeature brand art c\nfeature menu ui b\nfeature tabs ui a"
  Release.new(spelled_out(1, entries, owners, ["font", "font", "logo"])).ledger
}

// Returns the numbers of the paired payloads, in the old release and in the new one.
fn paired_payloads(old_resources: Str, new_resources: Str) -> Text {
  before = ledger_with(old_resources)
  after = ledger_with(new_resources)
  paired = pair_copies(before, after, matching.find_partners(before.accounts, after.accounts))
  "{payloads_among(paired.before)} > {payloads_among(paired.after)}"
}

// The header is the only part before the payloads.
fn payloads_among(flags: [Bool]) -> List<Int> { [0, 1, 2].filter(number => flags[number + 1]) }

expect paired_payloads("", "") == "[] > []"

// A copy follows a resource that keeps its content, wherever it's stored and whatever it's called.
expect paired_payloads("a=0", "a=1") == "[0] > [1]"
expect paired_payloads("a=0 b=0", "c=1") == "[0] > [1]"

// In a split or a merge, the first path decides.
expect paired_payloads("a=0 b=0", "a=1 b=0") == "[0] > [1]"
expect paired_payloads("a=1 b=0", "a=0 b=0") == "[1] > [0]"

// That's the path in the new release.
expect paired_payloads("a=1 b=0", "b=0 c=0") == "[0] > [0]"

// A copy that lost out can still be paired through a later resource.
expect paired_payloads("a=0 b=0 c=1", "a=0 b=1 c=1") == "[0, 1] > [0, 1]"

// The copies that are left are paired by content.
expect paired_payloads("a=0 b=2", "a=2 b=0") == "[0, 2] > [0, 2]"
expect paired_payloads("a=0 b=0 c=1", "a=0 b=1 c=0") == "[0, 1] > [0, 1]"
expect paired_payloads("a=0", "a=2") == "[] > []"

// If one release has more of them, the first path that uses each decides.
expect paired_payloads("a=1 b=0 c=1", "a=2 b=2 c=2 d=0") == "[1] > [0]"
expect paired_payloads("a=2 b=2 c=2 d=0", "a=1 b=0 c=1") == "[0] > [1]"

// But a resource that keeps its content comes before that.
expect paired_payloads("a=2 b=0", "a=0 b=1") == "[0] > [1]"
