import ./sizes { standard }

test "the standard sizes can be spelled out" {
  expect parse_sizes("12 300 65535\n14 260 299\n16 230 259\n18 205 229\n20 185 204\n24 1 184\n")
    == standard
}

test "blank lines, comments, padding and Windows line ends are skipped" {
  text = "\u{feff}# count, lightest, heaviest\r\n4 200 249\r\n\r\n  255\t150  189 \r\n \t\n # 2\n1 500 500"
  expect parse_sizes(text).classes == [
    SizeClass { count: 4, lightest: 200, heaviest: 249 },
    SizeClass { count: 255, lightest: 150, heaviest: 189 },
    SizeClass { count: 1, lightest: 500, heaviest: 500 },
  ]
}

test "a comment needn't be UTF-8" {
  expect parse_sizes(concat(["# gr", [0xf6, 0xdf], "e\n48 213 269"])).classes.size == 1
}

test "a file with no sizes is wrong, but none of its lines is" {
  expect parse_sizes(each("", "\n", "# 48 213 269\n")) fails Mistake { line: none, .. }
}

test "a size is three whole numbers, each in its range" {
  wrong = each(
    "48 213",
    "48 213 269 1",
    "48 213 269 # large",
    "48,213,269",
    "48\r213 269",
    "84 x 134",
    "+48 213 269",
    "48 -1 269",
    "48 213 269.0",
    "0 213 269",
    "256 213 269",
    "48 0 269",
    "48 213 65536",
    "48 213 99999999999999999999",
    "48 214 213",
  )
  expect parse_sizes("# sizes\n\n{wrong}\nalso wrong\n") fails Mistake { line: some(3), .. }
}

type Small = Int where 1 <= it <= 12

// The model lists each count and each weight that's taken.
test "the first line that repeats a count or a weight is the wrong one" (
  lines: List<(Small, Small, Small)>,
) {
  var text = "", counts = Set<Int>(), owners = Map<Int, Int>()
  for at, (count, start, width) in lines {
    (lightest, heaviest) = (5 * start, 5 * start + width / 2)
    text.add("{count} {lightest} {heaviest}\n")
    var is_clash = not counts.add(count)
    for grams in lightest..=heaviest {
      if owners.has(grams) { is_clash = true }
      owners[grams] = count
    }

    if is_clash {
      expect parse_sizes("{text}wrong") fails Mistake { line: some(line), .. } and line == at + 1
      return
    }

    sizes = parse_sizes(text)
    for grams in 1..70 {
      expect sizes.class_of(Grams(grams)).map(class => Int(class.count)) == owners.get(grams)
    }
  }
}

test "a crop is read in order, and may be empty" {
  expect parse_crop("# block 7\r\n65535\r\n\r\n 1\t\n240\n240") == [65_535, 1, 240, 240]
  expect parse_crop(each("", "# nothing\n\n")) == []
}

test "a crop's line is one whole weight, in its range" {
  wrong = each("0", "65536", "-5", "+5", "240 250", "240g", "240.5", "240 # large")
  expect parse_crop("# crop\n240\n\n{wrong}\nalso wrong") fails Mistake { line: some(4), .. }
}

test "any crop is read back as it was written" (crop: List<Grams>, is_from_windows: Bool) {
  line_end = if is_from_windows { "\r\n" } else { "\n" }
  expect parse_crop(crop.map(grams => "{grams}").join(line_end)) == crop
}

table LineEnd | text: Str {
  unix        | "\n"
  windows     | "\r\n"
  old_mac     | "\r"
}

type Line = entry | padded_entry | comment | blank | empty

// Writes a file in which the nth line's entry, if it has one, is `entry(n)`.
fn file_of(lines: [(Line, LineEnd)], entry: fn(Int) -> Text) -> Text {
  var text = ""
  for at, (line, end) in lines {
    text.add(match line {
      :entry => entry(at + 1)
      :padded_entry => " {entry(at + 1)}\t"
      :comment => "# {entry(at + 1)}"
      :blank => " "
      :empty => ""
    })

    // After a carriage return, a line feed would finish that line end and not be another.
    text.add(if text.ends_with("\r") and end is :unix { "\r\n" } else { end.text })
  }

  text
}

test "whatever its line ends, each entry in a file is used and each line is counted" (
  drawn: List<(Line, LineEnd)>,
) {
  lines = drawn.first_items(254)  // Each size needs a count of its own.
  last = lines.size + 1
  numbers = List
      .filled_by(lines.size, at => at + 1)
      .filter(n => lines[n - 1].0 is :entry | :padded_entry)
    + [last]

  crop = file_of(lines, n => "{n}")
  expect parse_crop("{crop}{last}").map(grams => Int(grams)) == numbers
  expect parse_crop("{crop}wrong") fails Mistake { line: some(line), .. } and line == last

  sizes = file_of(lines, n => "{n} {n} {n}")
  expect parse_sizes("{sizes}{last} {last} {last}").classes.map(it => Int(it.count)) == numbers
  expect parse_sizes("{sizes}wrong") fails Mistake { line: some(line), .. } and line == last
}
