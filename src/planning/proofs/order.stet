// What the proofs say of a sorted list.

// Each item is above all those before it, so none comes twice.
pub spec fn is_ascending<T: Ordered>(items: [T]) -> Bool {
  every i in 0..items.size {
    every j in 0..i { items[j] < items[i] }
  }
}
