// Checks keys, comparisons and sorts against the slow model in model.tests, and for cycles.
import collate { Collator, Level, Order }
import random
import collate/nations
import ./model

fn order_of<T: Ordered>(a: T, b: T) -> Order {
  if a < b { :before } else if b < a { :after } else { :same }
}

// The model compares lists, which can't form a cycle, so nor can what agrees with it.
fn expect_model_order(nation: model.Nation, names: [Text], level: Level, preamble: Str = "") {
  collator = Collator(preamble + nation.written())
  keys = names.map(name => collator.key(name, level))
  filings = names.map(name => nation.filing(name, level))
  for i, a in names {
    for j, b in names {
      expected = order_of(filings[i], filings[j])
      expect order_of(keys[i], keys[j]) == expected
      expect collator.compare(a, b, level) == expected
    }
  }
}

test "keys and comparisons match the model in any nation" (seed: u64, level: Level) {
  var rng = random.new(seed)
  nation = model.any_nation(edit rng)
  expect_model_order(nation, nation.any_names(edit rng, 24), level)
}

test "keys and comparisons match the model in a nation that has articles" (
  seed: u64,
  level: Level,
) {
  var rng = random.new(seed)
  var nation = if rng.chance(0.2) {
    model.any_large_nation(edit rng)
  } else {
    model.any_nation(edit rng)
  }

  nation.add_any_articles(edit rng)
  expect_model_order(nation, nation.any_names(edit rng, 24), level)
}

test "keys and comparisons match the model in a large nation" (seed: u64, level: Level) {
  var rng = random.new(seed)
  nation = model.any_large_nation(edit rng)
  expect_model_order(nation, nation.any_names(edit rng, 16), level)
}

test "keys and comparisons match the model inside a contraction, though seams share their bits" {
  var rng = random.new(u64(each(0..3)))
  nation = model.any_large_nation(edit rng)
  joined = Set.of(nation.spellings.flat_map(spelling => spelling.bytes[1..].list()))
  expect joined.count(byte => byte < 0x80) > 32
  for spelling in nation.spellings {
    front = spelling.first_chars(spelling.char_count() - 1)
    expect_model_order(nation, ["{spelling}!!", "{front}!!", "{front}~~", "{front}"], :case)
  }
}

test "keys and comparisons take an expansion as its parts, though it's too long to pack" {
  var rng = random.new(u64(each(0..3))), longest = 0
  nation = model.any_large_nation(edit rng)
  for rule in nation.rules {
    :expand(whole, parts) = rule else continue
    longest = max(longest, nation.filing(whole, :letter).letters.size)
    spelled = parts.join("")
    names: List<Text> = [whole, spelled, "{whole}a", "{spelled}a", "1{whole}", "1{parts[0]}"]
    for level in Level.all { expect_model_order(nation, names, level) }
  }

  expect longest > 4
}

test "keys and comparisons match the model on long names that differ only in the middle" (
  seed: u64,
  level: Level,
) {
  var rng = random.new(seed)
  nation = model.any_nation(edit rng)
  front = nation.any_names(edit rng, rng.between(1, 12)).join("!")
  back = nation.any_names(edit rng, rng.between(1, 4)).join("!")
  expect_model_order(nation, nation.any_names(edit rng, 6).map(name => front + name + back), level)
}

// Letters and accents that no name has. They change no order, but make later weights heavier.
fn unused_rules(count: Size) -> Text {
  spellings = List.filled_by(count, index => "\\u\{{(0x5000 + index).hex(4)}}")
  letters = spellings.map(spelling => "letter {spelling}\n").join("")
  "{letters}letter {spellings.map(spelling => spelling.repeat(2)).join("|")}\n"
}

test "keys and comparisons match the model where weights outgrow a byte" (seed: u64, level: Level) {
  var rng = random.new(seed)
  nation = model.any_nation(edit rng)
  preamble = unused_rules(rng.between(240, 255))
  expect_model_order(nation, nation.any_names(edit rng, 12), level, preamble)
}

test "keys and comparisons match the model on every short name, where contractions overlap" {
  nation = model.Nation {
    rules: [
      :letter([["ba"]]),
      :letter([["a"], ["bb"]]),
      :numbers,
      :letter([["aba", "ab"]]),
      :expand("aa", ["ba", "a"]),
      :ignore("aab"),
    ],
    spellings: ["ba", "a", "bb", "aba", "ab", "aa", "aab"],
  }

  var names: List<Text> = [""]
  for _ in 0..4 {
    names = [""] + names.flat_map(name => ["a", "b", "0", "1"].map(c => name + c))
  }

  expect_model_order(nation, names, :case)
}

test "a sort of names matches the model in any nation" (seed: u64, level: Level, count: u8) {
  var rng = random.new(seed)
  nation = model.any_nation(edit rng)
  names = nation.any_names(edit rng, count).first_items(count).list()
  var sorted = copy names
  Collator(nation.written()).sort(edit sorted, level)
  expect sorted == names.sorted_by(name => nation.filing(name, level))
}

test "a sort of records matches the model in a large nation with heavy weights" (
  seed: u64,
  level: Level,
) {
  var rng = random.new(seed)
  nation = model.any_large_nation(edit rng)
  names = nation.any_names(edit rng, 60)
  towns = List.filled_by(names.size, page => (copy names[page], page))
  var sorted = copy towns
  collator = Collator(unused_rules(rng.between(200, 255)) + nation.written())
  collator.sort_by(edit sorted, town => town.0, level)
  expect sorted == towns.sorted_by(town => nation.filing(town.0, level))
}

test "both sorts match the model in a nation that has articles" (
  seed: u64,
  level: Level,
  count: u8,
) {
  var rng = random.new(seed), nation = model.any_nation(edit rng)
  nation.add_any_articles(edit rng)
  names = nation.any_names(edit rng, count)
  var sorted = copy names, pages = List.filled_by(names.size, page => page)
  expected = pages.sorted_by(page => nation.filing(names[page], level))
  collator = Collator(nation.written())
  collator.sort(edit sorted, level)
  collator.sort_by(edit pages, page => names[page], level)
  expect pages == expected and sorted == expected.map(page => names[page])
}

test "no three texts form a cycle" (seed: u64, front: Text, ends: [Text; 3], level: Level) {
  var rng = random.new(seed)
  collator = Collator(model.any_nation(edit rng).written())
  names = ends.map(end => front + end)
  for a in names {
    for b in names {
      expect collator.is_before(a, b, level) == (collator.compare(b, a, level) == :after)
      if collator.is_before(b, a, level) { continue }
      for c in names {
        expect collator.is_before(c, b, level) or not collator.is_before(c, a, level)
      }
    }
  }
}
