// Picks the largest of some residuals, excesses or gains, without letting rounding decide a tie.

// Two that differ by no more than this share are equal. Each comes from expected counts, which are
// only fitted to a tolerance, and are rounded for a residual or an excess. The size is set by the
// residuals, since that rounding moves a surprise's by up to half of this share of it.
const tie_margin = 1e-6

// Returns the position of the strongest item that's eligible. Of equals, it's the first.
pub inline fn first_largest<T>(
  items: [T],
  is_eligible: fn(T) -> Bool,
  strength_of: fn(T) -> F64,
) -> Int? {
  var best: Int? = none, best_strength = 0.0
  for at, item in items {
    if not is_eligible(item) { continue }
    strength = strength_of(item)
    if best is none or strength > best_strength * (1.0 + tie_margin) {
      best = at
      best_strength = strength
    }
  }

  best
}
