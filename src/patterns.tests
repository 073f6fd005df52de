test "a pattern is split at the first part that has a wildcard" {
  expect Pattern.parse("*.csv") == Pattern { folder: "", parts: ["*.csv"] }
  expect Pattern.parse("/?") == Pattern { folder: "/", parts: ["?"] }
  expect Pattern.parse("../raw/20??/.//a.csv/")
    == Pattern { folder: "../raw/", parts: ["20??", "a.csv"] }
}

test "a pattern needs a wildcard, and can't go up after one" {
  expect Pattern.parse(each("", "raw/jan.csv", "raw/[ab].csv")) fails :no_wildcard
  expect Pattern.parse(each("*/..", "**/../a", "a?/b/../*")) fails :goes_up_again
}

test "a pattern is printed with its folder" {
  expect Pattern { folder: "", parts: ["**", "a"] }.text() == "**/a"
  expect Pattern { folder: "raw", parts: ["*"] }.text() == "raw/*"
  expect Pattern { folder: "/", parts: ["*"] }.text() == "/*"
}

fn fits(part: Str, name: Str) -> Bool { not fitting(part, [name]).is_empty() }

test "only * and ? are wildcards, and case counts" {
  expect fits("*.csv", "jan.csv") and not fits("*.csv", "jan.CSV")
  expect fits("?.md", "é.md") and not fits("?.md", "ab.md")
  expect fits("*?", "€") and not fits("*??", "€")
  expect fits("[ab]*", "[ab]c") and not fits("[ab]*", "ac")
  expect fits(`a\*`, `a\b`) and not fits(`a\*`, "a*")
}

test "a leading dot has to be spelled out" {
  expect not fits(each("*", "?csv", "*.csv", "**"), ".csv")
  expect fits(".*", ".csv")
}

table Letter | char: Char {
  star       | '*'
  question   | '?'
  dot        | '.'
  backslash  | '\\'
  plain      | 'a'
  wide       | '€'
}

// A slow model that tries every way: * stands for any run of characters, and ? for just one.
fn fits_slowly(part: [Letter], name: [Letter]) -> Bool {
  first = part.first() else return name.is_empty()
  if first is :star and fits_slowly(part[1..], name) { return true }
  if name.is_empty() { return false }
  if first is :star { return fits_slowly(part, name[1..]) }
  (first is :question or first == name[0]) and fits_slowly(part[1..], name[1..])
}

fn spelled(letters: [Letter]) -> Text { letters.map(letter => "{letter.char}").join("") }

test "a name fits just if the slow rule says so" (
  drawn_part: [Letter?; 5],
  drawn_name: [Letter?; 4],
) {
  part = drawn_part.filter_map(letter => letter)
  name = drawn_name.filter_map(letter => letter)
  is_hidden = name.first() is some(:dot) and part.first() is not some(:dot)
  expect fits(spelled(part), spelled(name)) == (fits_slowly(part, name) and not is_hidden)
}

test "matches are sorted by their bytes, and each file keeps its first pattern" {
  latin = system.decode_file_name([0xb5])  // Its escape would sort after é, but its byte doesn't.
  first = Pattern.parse("**")
  names: List<Text> = ["é", "a/b", latin, "a.b", "B"]
  matches = names.map(file => Match { file, pattern: first })
    + names.map(file => Match { file, pattern: Pattern.parse("**/*") })
  expect by_file(matches).map(found => found.file) == ["B", "a.b", "a/b", latin, "é"]
  expect by_file(matches).all(found => found.pattern == first)
}
