// Why binary search can narrow the articles down, a byte at a time.
part of articles

spec fn are_in_order(articles: [Text]) -> Bool {
  every j in 0..articles.size {
    every i in 0..j { not articles[j].bytes.less(articles[i]) }
  }
}

spec fn shares_front(article: [u8], name: [u8], size: Int) -> Bool {
  size <= article.size and size <= name.size and every at in 0..size { article[at] == name[at] }
}

// These are all the articles that start with the name's first `size` bytes, in order.
spec fn are_alike(group: [Text], all: [Text], name: [u8], size: Int) -> Bool {
  are_in_order(group)
    and (every article in group { all.has(article) and shares_front(article, name, size) })
    and every article in all {
      if shares_front(article, name, size) { group.has(article) }
    }
}

// Of the articles with at most `size` bytes, the longest that fits has `longest`.
spec fn is_longest_within(longest: Int, all: [Text], name: [u8], size: Int) -> Bool {
  (longest == 0 or any article in all { fits(article, name) and article.size == longest })
    and every article in all {
      if fits(article, name) and article.size <= size { article.size <= longest }
    }
}

// One that ends at `at` comes before all that go on.
spec fn byte_at(article: [u8], at: Int) -> Int {
  if 0 <= at < article.size { article[at] } else { -1 }
}

proof fn next_bytes_rise(group: [Text], name: [u8], at: Int) {
  require 0 <= at, are_in_order(group), every article in group { shares_front(article, name, at) }

  claim every j in 0..group.size {
    every i in 0..j { byte_at(group[i], at) <= byte_at(group[j], at) }
  }
}

proof fn shortest_is_first(group: [Text], all: [Text], name: [u8], size: Int) {
  require 0 <= size < name.size, are_alike(group, all, name, size)

  claim every article in all {
    if fits(article, name) and article.size >= size { group.size > 0 }
  }

  claim every article in all {
    if fits(article, name) and article.size == size { group[0].size == size }
  }

  next_bytes_rise(group, name, size)
}
