// Shares out the room under one cap while some of the awards that use it have to stay as they are.
import ./units { Name, Points }

// One purchase's part in a pool. It will have the bonus `kept` on the server whatever is decided
// here, and `gain` more if there's room. `cap` is that of its own offer.
pub data Share { purchase: Name, cap: Points, kept: Points, gain: Points }

pub spec fn total(shares: [Share]) -> Int { shares.sum(share => share.kept + share.gain) }

// True if, from the first gain on, no purchase has a bonus that takes the pool past its cap.
pub spec fn gains_fit(shares: [Share], taken: Int) -> Bool {
  every at, share in shares {
    if share.kept + share.gain > 0 and shares[..at + 1].any(earlier => earlier.gain > 0) {
      taken + total(shares[..at + 1]) <= share.cap
    }
  }
}

// True if nothing is gained, or if the whole pool is within the highest of its caps.
pub spec fn total_fits(shares: [Share], taken: Int) -> Bool {
  shares.all(share => share.gain == 0) or shares.any(share => taken + total(shares) <= share.cap)
}

// Returns the purchases whose gain doesn't fit, given the pool's shares in the order in which they
// use up the cap. `taken` is bonus that counts ahead of them all.
pub fn crowded_out(shares: [Share], taken: Int) -> List<Name> {
  claim every id in result { shares.any(share => share.purchase == id and share.gain > 0) }

  // **If nothing is refused, no gain passes its own purchase's cap, or a later one's.**
  claim if result.is_empty() { gains_fit(shares, taken) }

  // So the whole pool is within the highest of its caps.
  claim if result.is_empty() { total_fits(shares, taken) }

  limits = limits_for(shares)
  var refused = List<Name>(), used = taken
  for at, share in shares {
    invariant if refused.is_empty() {
      used == taken + total(shares[..at])
        and gains_fit(shares[..at], taken)
        and total_fits(shares[..at], taken)
        and (shares[..at].all(earlier => earlier.gain == 0) or used <= limits[at - 1])
    }

    used += share.kept
    if share.gain == 0 { continue }
    if used + share.gain <= min(share.cap, limits[at]) {
      used += share.gain
    } else {
      refused.push(share.purchase)
    }
  }

  refused
}

// For each share, returns the most that may be used up to and including it, if each later purchase
// that keeps some bonus is to stay within its own cap.
fn limits_for(shares: [Share]) -> List<Int> {
  claim result.size == shares.size
    and every at in 1..shares.size { result[at - 1] == limit_before(shares[at], result[at]) }

  var limits = List.filled(shares.size, 0), limit = Int.max_value()
  for at, share in reverse shares {
    limits[at] = limit
    if share.kept > 0 { limit = min(limit, share.cap) - share.kept }
  }

  limits
}

spec fn limit_before(share: Share, limit: Int) -> Int {
  if share.kept > 0 { min(limit, share.cap) - share.kept } else { limit }
}
