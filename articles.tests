fn article_of(name: Str) -> Text {
  name[..Articles(["The ", "De La ", "L'", "De ", "ᚦ", "the "]).size_in(name)]
}

test article_of {
  "The Ash"     => "The "
  "The The Ash" => "The "
  "L'Isle"      => "L'"
  "De La Mer"   => "De La "
  "De La "      => "De "
  "De Lune"     => "De "
  "ᚦᚦ"          => "ᚦ"
  "ᚦ"           => ""
  "ᚧa"          => ""
  "The "        => ""
  "Thenby"      => ""
  "THE Ash"     => ""
  " The Ash"    => ""
  ""            => ""
}

// Every word of one to `size` letters, from a, b and c.
fn words_up_to(size: Int) -> List<Text> {
  var words = List<Text>()
  for _ in 0..size {
    words = ([""] + words).flat_map(word => ["a", "b", "c"].map(c => word + c))
  }

  words
}

test "the longest article that fits is found, among any that overlap" (is_listed: [Bool; 39]) {
  var listed = List<Text>()
  for at, word in reverse words_up_to(3) {
    if is_listed[at] { listed.push(word) }
  }

  articles = Articles(listed)
  for name in words_up_to(4) {
    fitting = listed.filter(article => name.starts_with(article) and name != article)
    expect articles.size_in(name) == (fitting.map(article => article.size).max() else 0)
  }
}
