// Shares out the room under one cap while some of the awards that use it have to stay as they are.
import ./units { Name, Points }

// One purchase's part in a pool. It will have the bonus `kept` on the server whatever is decided
// here, and `gain` more if there's room. `cap` is that of its own offer.
pub data Share { purchase: Name, cap: Points, kept: Points, gain: Points }

// Returns the purchases whose gain doesn't fit, given the pool's shares in the order in which they
// use up the cap. `taken` is bonus that counts ahead of them all.
pub fn crowded_out(shares: [Share], taken: Int) -> List<Name> {
  claim every id in result { shares.any(share => share.purchase == id and share.gain > 0) }

  limits = limits_for(shares)
  var refused = List<Name>(), used = taken
  for at, share in shares {
    used += share.kept
    if share.gain == 0 { continue }
    if used + share.gain <= min(share.cap, limits[at]) {
      used += share.gain
    } else {
      refused.push(share.purchase)
    }
  }

  refused
}

// For each share, returns the most that may be used up to and including it, if each later purchase
// that keeps some bonus is to stay within its own cap.
fn limits_for(shares: [Share]) -> List<Int> {
  var limits = List.filled(shares.size, 0), limit = Int.max_value()
  for at, share in reverse shares {
    limits[at] = limit
    if share.kept > 0 { limit = min(limit, share.cap) - share.kept }
  }

  limits
}
