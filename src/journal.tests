import ./downgrades
import ./samples { day, part }

const classes = """
  class Top rest-years 3 inspections 2 germination 80% test-months 12
  class Low rest-years 1 inspections 0 germination 85% test-months 6

  """

const every_form = """
  2020-01-01 field North clear-since 2015-06-30
  2020-01-01 other-crop North
  2020-01-01 receive A 1.5kg as Top
  2022-01-01 plant G in North from A 10g
  2022-01-01 inspect G pass
  2022-01-01 inspect G fail
  2022-01-01 inspect G as Low
  2022-01-01 harvest G 2kg
  2022-01-01 plant H in North from A 10g
  2022-01-01 abandon H
  2022-01-01 test A 91%
  2022-01-01 test A 92% made 2019-12-31
  2022-01-01 split A into B 5g C 0.006kg
  2022-01-01 blend M from B 1g C 2g
  2022-01-01 sell A 3g
  2022-01-01 sell A 5g to Coop
  2022-01-01 discard A 4g
  2022-01-01 inspect A as Low
  2022-01-01 notice A
  2022-01-01 notice A to Coop
  2022-01-01 return A 1g into D
  2022-01-01 return A 2g from Coop into E
  """

fn complaint(text: Str) -> Text {
  _ = parse(text).book_on(day("2000-01-01")) catch e { return e.text() }
  "none"
}

test "every form of line is read" {
  journal = parse(classes + every_form)
  expect journal.ladder.lowest_first[1]
    == Class { name: "Top", rest_years: 3, inspections: 2, min_germination: 80, test_months: 12 }

  expected: List<Action> = [
    :open_field("North", day("2015-06-30")),
    :other_crop("North"),
    :receive(part("A", 1500), "Top"),
    :plant("G", "North", part("A", 10)),
    :inspect("G", :passed),
    :inspect("G", :failed),
    :inspect("G", :no_better_than("Low")),
    :harvest(part("G", 2000)),
    :plant("H", "North", part("A", 10)),
    :abandon("H"),
    :germination("A", 91, none),
    :germination("A", 92, day("2019-12-31")),
    :split("A", [part("B", 5), part("C", 6)]),
    :blend("M", [part("B", 1), part("C", 2)]),
    :sell(part("A", 3), none),
    :sell(part("A", 5), "Coop"),
    :discard(part("A", 4)),
    :inspect("A", :no_better_than("Low")),
    :notice("A", none),
    :notice("A", "Coop"),
    :take_back(part("A", 1), none, "D"),
    :take_back(part("A", 2), "Coop", "E"),
  ]
  expect journal.entries.map(entry => entry.event.action) == expected
}

test "comments, blank lines and a Windows editor's marks are passed over" {
  journal = parse("\u{feff}{classes}\r\n# A note\r\n 2020-01-01\treceive Bin#4 1g as Top # why\r\n")
  expect journal.entries.map(entry => (entry.line_number, entry.event.action))
    == [(5, Action.receive(part("Bin#4", 1), "Top"))]
}

type Addition = portion | marked_portion | lone_mark | marked_word | double_mark

fn Addition.words(self, name: Str) -> Text {
  match self {
    :portion => "{name} 1g"
    :marked_portion => "#{name} 1g"
    :lone_mark => "#"
    :marked_word => "#note"
    :double_mark => "##"
  }
}

test "no word is passed over unless it follows a lone #" (additions: List<Addition>) {
  var text = "", uncommented = "", is_in_comment = false
  for at, addition in additions {
    text.add(" {addition.words("L#{at}")}")
    if addition == :lone_mark { is_in_comment = true }
    if not is_in_comment { uncommented = text }
  }

  verb = each("blend M from", "split M into")
  line = "2020-01-01 {verb} A 1g{text}"
  if uncommented.contains(" #") {
    expect parse(classes + line) fails Error { line_number: 3, .. }
    return
  }

  action = parse(classes + line).entries[0].event.action
  (:blend(_, portions) | :split(_, portions)) = action else panic("a blend or a split")
  expect portions.map(portion => "{portion.lot} 1g").join(" ") == "A 1g{uncommented}"
}

test "a word that begins with # makes a comment of a whole line, and of no part of one" {
  mark = each("#3", "#note", "##")
  for line in (classes + every_form).lines() {
    words = line.words().list()
    expect parse("{classes} \t{mark} {line}").entries.is_empty()
    for at in 1..=words.size {
      marked = "{words[..at].join(" ")}\t{mark} {words[at..].join(" ")}"
      expect complaint(classes + marked)
        == "line 3: expected a # with a space on each side to start a comment, but found {mark}"
    }
  }
}

test "a comment that ends with a lone CR doesn't hide the event after it" {
  expect complaint("{classes}2020-01-01 receive A 1g as Top # new\r2020-01-02 discard A 1g\n")
    == "line 3: expected LF or CR LF to end each line, but found another kind of line break"
}

// Unicode's white space that doesn't stay on its line.
fn line_breaks() -> List<Char> {
  var breaks = List<Char>()
  for code in 0..0x10000 {
    char = Char.of(u32(code)) else continue
    if char.is_space() and char != '\t' and unicode.category(char) != :space_separator {
      breaks.push(char)
    }
  }

  breaks
}

test "however a commented line ends, the journal is read whole or is refused" {
  lines = (classes + every_form).lines()
  whole = parse(classes + every_form)
  for char in line_breaks() {
    for odd_line in 0..lines.size {
      var text = ""
      for at, line in lines {
        text.add("{line} # note{if at == odd_line { char } else { '\n' }}")
      }

      journal = parse(text) catch e {
        expect char != '\n' and e.line_number == odd_line + 1
        continue
      }

      expect journal.ladder.lowest_first == whole.ladder.lowest_first
      expect journal.entries.map(entry => entry.event) == whole.entries.map(entry => entry.event)
    }
  }
}

// Unicode's control, format and separator characters, but for the space, the tab and LF.
fn unseen_chars() -> List<Char> {
  var chars = List<Char>()
  for label in ["Cc", "Cf", "Z"] {
    for range in (unicode.category_ranges(label) else panic("a category")).chunks(2) {
      for code in range[0]..=range[1] { chars.push(Char.of(u32(code)) else panic("a character")) }
    }
  }

  chars.filter(char => char is not ' ' | '\t' | '\n')
}

// Puts a character at each place in a line that comes before its comment.
fn expect_refused_anywhere(char: Char, line: Str, comment: Str) {
  message = "expected a visible character, a space or a tab, but found"
  code = Int(char).hex(4).upper_ascii()
  for at in 0..=line.size {
    expect complaint("\n{line[..at]}{char}{line[at..]}{comment}\r\n")
      == "line 2: {message} U+{code}"
  }
}

test "each unseen character is refused by its code, anywhere outside a comment" {
  for char in unseen_chars() {
    expect_refused_anywhere(char, "2020-01-01 notice A to Coop", "")
    expect_refused_anywhere(char, "2020-01-01 abandon A #", " note")
    expect_refused_anywhere(char, " ", "#note")
    expect_refused_anywhere(char, "", "")
  }
}

test "no form of line takes an unseen character" (choice: u16) {
  chars = unseen_chars()
  for line in (classes + every_form).lines() {
    expect_refused_anywhere(chars[Int(choice) % chars.size], line, "")
  }
}

test "a name may hold any other character, and a comment any but a line break" {
  unseen = Set.of(unseen_chars())
  breaks = Set.of(line_breaks())
  var name = "", comment = ""
  for code in 0..=0x10ffff {
    char = Char.of(u32(code)) else continue
    if not unseen.has(char) and char is not ' ' | '\t' | '\n' { name.push_char(char) }
    if unseen.has(char) and not breaks.has(char) { comment.push_char(char) }
  }

  journal = parse("{classes}#{comment}\n2020-01-01 abandon {name} # {comment}")
  expect journal.entries.map(entry => entry.event.action) == [Action.abandon(name)]
}

test "only the file's first byte order mark, and a CR before an LF, are passed over" {
  expect complaint("\u{feff}\u{feff}{classes}").ends_with("U+FEFF")
  expect complaint("{classes}2020-01-01 abandon A\r").ends_with("U+000D")
}

test "a weight is exact, or it's refused" (grams: Weight) {
  expect parse_weight("{grams}g") == grams
  expect parse_weight("{grams / 1000}.{(grams % 1000).zero_pad(3)}kg") == grams
}

expect parse_weight(each("5", "g", "kg", "0g", "-1kg", "1.5g", "1.0005kg", "1,000kg", "1e16kg"))
  is none

test "a book can be seen as it stood on an earlier day" {
  journal = parse(classes + every_form)
  expect journal.book_on(day("2019-12-31")).events.size == 0
  expect journal.book_on(day("2021-12-31")).stock.held == [1500]
  expect journal.book_on(day("2022-01-01")).events.size == 22
}

test "a test is in the book from the day of its line, and not from the day that it was made" {
  journal = parse("{classes}2020-01-01 receive A 1g as Top\n2020-03-01 test A 90% made 2020-02-01")
  expect journal.book_on(day("2020-02-29")).test_verdict(0, day("2020-02-29")) == :untested
  expect journal.book_on(day("2020-03-01")).test_verdict(0, day("2020-03-01")) == :current
}

test "a mistake is reported with its line, even if it's after the day that was asked for" {
  expect complaint("") == "the ladder needs at least one class"
  expect complaint(classes + classes) == "the class name Top is taken"
  expect complaint("class Top").starts_with("line 1: expected class NAME rest-years")
  expect complaint(classes.replace("months 6", "months 0")) == "line 2: expected 1 to 120000 months"
  expect complaint(classes.replace("years 3", "years -3"))
    == "line 1: expected a count, but found -3"
  expect complaint("{classes}2020-01-01 abandon A\n{classes}")
    == "line 4: expected every class to come before the first event"
  expect complaint("{classes}2021-02-29 abandon A")
    == "line 3: expected a date such as 2026-04-30, but found 2021-02-29"
  expect complaint("{classes}2020-01-01").starts_with("line 3: expected field, other-crop,")
  expect complaint("{classes}2020-01-01 split A into B")
    == "line 3: expected split LOT into LOT WEIGHT ..."
  expect complaint("{classes}2020-01-01 test A 101%").ends_with("but found 101%")
  expect complaint("{classes}2020-01-01 test A 90% made")
    == "line 3: expected test LOT N% or test LOT N% made DATE"
  expect complaint("{classes}2020-01-01 test A 90% made 2019-02-29").ends_with("found 2019-02-29")
  expect complaint("{classes}2020-01-01 sell A 1g") == "line 3: there's no lot A"
  expect complaint("{classes}2020-01-01 sell A 1g to Hill Farm")
    == "line 3: expected sell LOT WEIGHT or sell LOT WEIGHT to BUYER"
  expect complaint("{classes}2020-01-01 notice A to")
    == "line 3: expected notice LOT or notice LOT to BUYER"
  expect complaint("{classes}2020-01-01 return A 1g from Coop")
    == "line 3: expected return LOT WEIGHT into LOT or return LOT WEIGHT from BUYER into LOT"
}

test "a refusal names what's at fault" {
  start = "{classes}{every_form}\n2022-01-01 plant K in North from A 1g\n"
  for (line, message) in [
    ("field North clear-since 2020-01-01", "there's already a field North"),
    ("field East clear-since 2022-01-02", "East can't be clear since a date that's still to come"),
    ("other-crop North", "K is still growing in North"),
    ("receive A 1g as Top", "there's already a lot A"),
    ("receive X 1g as Elite", "there's no class Elite"),
    ("receive X {Int.max_value()}g as Top", "that's more seed than can be counted in grams"),
    ("split A into", "a split needs at least one piece"),
    ("split A into X 1g X 1g", "X is listed twice"),
    ("blend X from A 1g", "a blend needs at least two ingredients"),
    ("discard B 5g", "B holds only 4 g"),
    ("inspect X pass", "there's no lot X"),
    ("harvest H 1g", "H isn't growing"),
    ("test K 90%", "K hasn't been harvested"),
    ("test A 90% made 2022-01-02", "A can't have been tested on a date that's still to come"),
    (
      "test M 90% made 2021-12-31",
      "M can't have been tested before 2022-01-01, when its seed was harvested or blended",
    ),
    ("sell G 1g", "G can't be sold: it's uncertified"),
    ("sell M 1g", "M can't be sold: it hasn't been tested"),
    ("notice X", "there's no lot X"),
    ("notice A", "no sale of A without a buyer needs recalling"),
    ("notice A to Coop", "no sale of A to Coop needs recalling"),
    ("return A 3g into X", "the sales without a buyer have only 2 g of A to return"),
    ("return A 4g from Coop into X", "Coop has only 3 g of A to return"),
  ] {
    expect complaint("{start}2022-01-01 {line}") == "line 26: {message}"
  }

  expect complaint("{start}2021-12-31 abandon K")
    == "line 26: the record has already reached 2022-01-01"
}

test "a damaged journal is read or refused, and never panics" (position: u16, new_byte: u8?) {
  var bytes = copy (classes + every_form).bytes
  index = Int(position) % bytes.size
  if new_byte is some(byte) { bytes[index] = byte } else { bytes.truncate(index) }
  book = parse(bytes.utf8_lossy()).book_on(day("2030-01-01")) catch _ { return }
  _ = downgrades.all(book.pedigree)
}
