// What the package's counting sorts are proved by. None of this is compiled.
//
// Each sort writes every item to the place that it has in `grouped`, so it never spoils a place
// that it has filled. Its invariant only has to say which places those are.

// The items whose key is 0, then those whose key is 1, and so on, each group in its first order.
pub spec fn grouped<T: Exact>(items: [T], key: fn(T) -> Int, groups: Int) -> [T] {
  if groups <= 0 { return [] }
  grouped(items, key, groups - 1) + items.filter(item => key(item) == groups - 1)
}

pub spec fn group_start<T: Exact>(items: [T], key: fn(T) -> Int, group: Int) -> Int {
  items.count(item => key(item) < group)
}

// How many of the first `done` items are in a group.
pub spec fn seen<T: Exact>(items: [T], key: fn(T) -> Int, group: Int, done: Int) -> Int {
  items[..max(0, min(done, items.size))].count(item => key(item) == group)
}

// The place in `grouped` that follows a group's share of the first `done` items.
pub spec fn place<T: Exact>(items: [T], key: fn(T) -> Int, group: Int, done: Int) -> Int {
  group_start(items, key, group) + seen(items, key, group, done)
}

pub proof fn next_group<T: Exact>(items: [T], key: fn(T) -> Int, group: Int) {
  claim group_start(items, key, group + 1) == place(items, key, group, items.size)
}

// `grouped` has every item once, and each lies within its own group.
pub proof fn groups_all<T: Exact>(items: [T], key: fn(T) -> Int, groups: Int) {
  require every item in items { 0 <= key(item) < groups }

  spec sorted = grouped(items, key, groups)
  claim sorted.size == items.size and is_permutation(sorted, items)
  claim every at, item in sorted {
    0 <= key(item) < groups
      and group_start(items, key, key(item)) <= at < place(items, key, key(item), items.size)
  }

  first_groups(items, key, groups)
  prove every item in sorted + items { sorted.count_of(item) == items.count_of(item) } by {
    count_in_first_groups(items, key, groups, item)
  }
}

// A group's start divides the items with lower keys from the rest.
pub proof fn start_divides<T: Exact>(items: [T], key: fn(T) -> Int, groups: Int, group: Int) {
  require every item in items { 0 <= key(item) < groups }

  claim every at, item in grouped(items, key, groups) {
    (at < group_start(items, key, group)) == (key(item) < group)
  }

  first_groups(items, key, groups)
}

pub proof fn order_is_ignored<T: Exact>(a: [T], b: [T], key: fn(T) -> Int, group: Int) {
  require is_permutation(a, b)

  claim seen(a, key, group, a.size) == seen(b, key, group, b.size)
}

pub proof fn group_is_filter<T: Exact>(items: [T], key: fn(T) -> Int, groups: Int, group: Int) {
  require 0 <= group < groups, every item in items { 0 <= key(item) }

  spec sorted = grouped(items, key, groups)
  spec start = group_start(items, key, group)
  spec end = group_start(items, key, group + 1)
  claim start <= end <= sorted.size
    and identical(sorted[start..end], items.filter(item => key(item) == group))

  first_groups(items, key, groups - 1)
  next_group(items, key, group)
  if group < groups - 1 { group_is_filter(items, key, groups - 1, group) }
}

// Where item `at` goes.
pub proof fn item_is_placed<T: Exact>(items: [T], key: fn(T) -> Int, groups: Int, at: Int) {
  require 0 <= at < items.size, key(items[at]) < groups, every item in items { 0 <= key(item) }

  spec sorted = grouped(items, key, groups)
  spec to = place(items, key, key(items[at]), at)
  claim 0 <= to < sorted.size and identical(sorted[to], items[at])

  first_groups(items, key, groups - 1)
  if key(items[at]) < groups - 1 {
    item_is_placed(items, key, groups - 1, at)
  } else {
    place_in_group(items, key, groups - 1, at)
  }
}

proof fn place_in_group<T: Exact>(items: [T], key: fn(T) -> Int, group: Int, at: Int) {
  require 0 <= at < items.size, key(items[at]) == group

  spec members = items.filter(item => key(item) == group)
  spec earlier = seen(items, key, group, at)
  claim earlier < members.size and identical(members[earlier], items[at])

  if at < items.size - 1 { place_in_group(items[..items.size - 1], key, group, at) }
}

proof fn first_groups<T: Exact>(items: [T], key: fn(T) -> Int, groups: Int) {
  require every item in items { 0 <= key(item) }

  spec sorted = grouped(items, key, groups)
  claim sorted.size == group_start(items, key, groups)
  claim every at, item in sorted {
    0 <= key(item) < groups
      and group_start(items, key, key(item)) <= at < place(items, key, key(item), items.size)
  }

  if groups > 0 { first_groups(items, key, groups - 1) }
}

proof fn count_in_first_groups<T: Exact>(items: [T], key: fn(T) -> Int, groups: Int, item: T) {
  claim grouped(items, key, groups).count_of(item)
    == if 0 <= key(item) < groups { items.count_of(item) } else { 0 }

  if groups > 0 { count_in_first_groups(items, key, groups - 1, item) }
}
