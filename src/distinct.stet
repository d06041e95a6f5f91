// Says that a list has no item twice. Only claims use this.

pub spec fn are_distinct<T: Exact>(items: [T]) -> Bool {
  every i in 0..items.size {
    every j in 0..i { not identical(items[j], items[i]) }
  }
}

pub proof fn filter_is_distinct<T: Exact>(items: [T], keeps: fn(T) -> Bool) {
  require are_distinct(items)
  decreases items.size
  claim are_distinct(items.filter(keeps))

  if items.last() is some(last) {
    rest = items[..items.size - 1]
    filter_is_distinct(rest, keeps)
  }
}
