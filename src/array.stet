// Works on small arrays without the heap, which a slice's `map` would use.

pub fn from_fn<T: Plain, n>(item_at: fn(Size) -> T) -> [T; n] {
  var items = [item_at(0); n]
  for i in 1..n { items[i] = item_at(i) }
  items
}

pub fn map<T, U: Plain, n>(items: [T; n], convert: fn(T) -> U) -> [U; n] {
  from_fn(i => convert(items[i]))
}

pub fn highest<T: Plain + Ordered>(items: [T; 3]) -> T { max(items[0], max(items[1], items[2])) }
pub fn lowest<T: Plain + Ordered>(items: [T; 3]) -> T { min(items[0], min(items[1], items[2])) }

expect map([1, 2, 3], number => number * 10) == [10, 20, 30]
