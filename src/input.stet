// Reads what a packhouse supplies. It takes bytes, so that a comment may be in any encoding.
import ./sizes { Count, Grams, SizeClass, Sizes }

// What's wrong with a file, and its first wrong line if it has one.
pub data Mistake { line: Size?, reason: Text }

pub Mistake is Shown {
  fn text(self) -> Text {
    if @line is some(line) { "line {line}: {@reason}" } else { @reason }
  }
}

const blanks = ascii_set(" \t")
const byte_order_mark = "\u{feff}"

pub fn parse_sizes(contents: [u8]) -> Sizes {
  var sizes = Sizes()
  for_each_entry(contents, (line, entry) => {
    class = parse_class(entry) else fail Mistake {
      line,
      reason: "expected a count from 1 to 255, and then two weights from 1 to 65535",
    }

    sizes.add(class) catch clash { fail Mistake { line, reason: "{clash}" } }
  })

  if sizes.classes.is_empty() { fail Mistake { line: none, reason: "there are no sizes" } }
  sizes
}

pub fn parse_crop(contents: [u8]) -> List<Grams> {
  var crop = List<Grams>()
  for_each_entry(contents, (line, entry) => {
    grams = parse_grams(entry)
      else fail Mistake { line, reason: "expected a weight from 1 to 65535" }
    crop.push(grams)
  })

  crop
}

fn parse_class(entry: [u8]) -> SizeClass? {
  words = entry.split_in(blanks).filter(word => not word.is_empty())
  [count, lightest, heaviest] = words else return none
  SizeClass {
    count: try Count.of(try count.parse_digits(10)),
    lightest: try parse_grams(lightest),
    heaviest: try parse_grams(heaviest),
  }
}

fn parse_grams(word: [u8]) -> Grams? { Grams.of(try word.parse_digits(10)) }

// Passes on each line that isn't blank or a comment, with its number in the file.
fn for_each_entry(contents: [u8], handle: fn(Size, [u8]) fails Mistake) {
  unmarked = contents.strip_prefix(byte_order_mark) else contents
  with_line_feeds = unmarked.replace("\r\n", "\n").replace("\r", "\n")
  var line: Size = 0
  for text in with_line_feeds.split('\n') {
    line += 1
    entry = text.trim_chars(blanks)
    if not entry.is_empty() and not entry.starts_with("#") { handle(line, entry) }
  }
}
