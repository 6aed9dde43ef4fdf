// A general fact about lists, which several proofs use.

// If `carry` keeps just the first `count` items, then each is at the position that it had.
pub proof fn just_the_first_stay<T: Copy + Equal>(items: [T], count: Int, carry: fn(T) -> T?) {
  require 0 <= count <= items.size
  require every i, item in items { (carry(item) is not none) == (i < count) }
  claim items.filter_map(carry).size == count
  claim every i in 0..count { carry(items[i]) == items.filter_map(carry)[i] }

  if items.size > 0 {
    just_the_first_stay(items[..items.size - 1], min(count, items.size - 1), carry)
  }
}
