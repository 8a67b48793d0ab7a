import random

// Draws one of the items, if there are any.
pub fn pick<T: Copy + Owned>(items: [T], edit rng: random.Rng) -> T? {
  if items.is_empty() { none } else { items[rng.below(items.size)] }
}
