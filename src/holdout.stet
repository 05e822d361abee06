// Holdout groups. Membership comes from a hash of the shopper's id, so it's the same in every trial
// and decision, and nothing has to be stored.
import sha256

pub type Percent = Int where 0 <= it <= 100

// The name of the retailer's own group. A campaign's is named by its id, which is never empty.
pub const retailer_group = ""

pub fn is_member(group: Str, percent: Percent, shopper: Str) -> Bool {
  claim if percent == 0 { not result }
  claim if percent == 100 { result }

  percent > 0 and bucket(group, shopper) < percent
}

pub proof fn raising_keeps_members(group: Str, percent: Percent, raised: Percent, shopper: Str) {
  require percent <= raised

  claim if is_member(group, percent, shopper) { is_member(group, raised, shopper) }
}

// Changing this would move shoppers in and out of every group, and spoil running comparisons.
fn bucket(group: Str, shopper: Str) -> Int {
  digest = sha256.sha256("{group}/{shopper}")
  Int(digest.be32(0) else panic("a digest has 32 bytes")) % 100
}
