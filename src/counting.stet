// Lemmas about counting the numbers below a limit.

// A list without repeats is as long as the count of its members.
pub proof fn counts_members<T: Exact>(items: [T], number: fn(T) -> Int, limit: Int) {
  require items.all_distinct(number), every item in items { 0 <= number(item) < limit }
  claim items.size == range_list(0, limit).count(n => any item in items { number(item) == n })

  if items.last() is some(last) {
    rest = items[..items.size - 1]
    counts_members(rest, number, limit)
    count_differs_at(
      range_list(0, limit),
      number(last),
      n => any item in items { number(item) == n },
      n => any item in rest { number(item) == n },
    )
  }
}

// A part is no larger than the whole, and is only as large if it's all of it.
pub proof fn counts_subset(limit: Int, part: fn(Int) -> Bool, whole: fn(Int) -> Bool) {
  require every n in 0..limit {
    if part(n) { whole(n) }
  }

  claim range_list(0, limit).count(part) <= range_list(0, limit).count(whole)
  claim (range_list(0, limit).count(part) == range_list(0, limit).count(whole))
    == every n in 0..limit { part(n) == whole(n) }

  if limit > 0 { counts_subset(limit - 1, part, whole) }
}
