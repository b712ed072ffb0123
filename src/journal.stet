// Reads a book from text: the classes, highest first, and then one event on each line.
import time { Date }
import unicode
import ./book { Book }
import ./events { Action, Event, Finding, Portion }
import ./ladder { Class, Ladder, Months, Percent, Years }
import ./stock { Weight }

pub type Kilograms = Decimal(3)

// `text` is the line as it was written, with its comment.
pub data Entry { line_number: Int, text: Text, event: Event }

// An EventId in this journal's book is a position in `entries`.
pub data Journal { ladder: Ladder, entries: List<Entry> }

// There's no line number if the ladder as a whole is at fault.
pub data Error { line_number: Int?, message: Text }

Error is Shown {
  fn text(self) -> Text {
    if @line_number is some(number) { "line {number}: {@message}" } else { @message }
  }
}

data Expected { what: Text }

pub fn parse(text: Str) -> Journal fails Error {
  var classes = List<Class>(), entries = List<Entry>()
  for index, line in text.lines() {
    line_number = index + 1
    {
      words = words_of(line)
      first = words.first() else continue
      if first != "class" {
        entries.push(Entry { line_number, text: line.trim(), event: parse_event(words) })
      } else if entries.is_empty() {
        classes.push(parse_class(words))
      } else {
        fail Expected { what: "every class to come before the first event" }
      }
    } catch e {
      fail Error { line_number, message: "expected {e.what}" }
    }
  }

  ladder = Ladder.new(classes) catch e { fail Error { line_number: none, message: e.text() } }
  Journal { ladder, entries }
}

// The book as it stood at the end of a day. Later events are left out, but they're still checked.
pub fn Journal.book_on(self, on: Date) -> Book fails Error {
  // It has just the events up to that day, and each has the position that it has in `entries`.
  claim if succeeds {
    result.events.size <= @entries.size
      and (every at, entry in @entries {
        if entry.event.date <= on {
          result.events.get(at) == entry.event
        } else {
          at >= result.events.size
        }
      })
  }

  claim if succeeds {
    result.ladder == @ladder and result.is_in_order(on) and result.is_shown_by(result.events)
  }

  // Every event is checked, and nothing but a refused one makes it fail.
  claim if succeeds { Book.record.calls.size == @entries.size }
  claim fails == (Book.record failed _)

  var book = Book.new(@ladder), as_it_stood: Book? = none
  for at, entry in @entries {
    invariant book.events.size == at
      and every done in 0..at { book.events[done] == @entries[done].event }
    invariant if as_it_stood is some(kept) {
      kept.ladder == @ladder
        and kept.is_shown_by(kept.events)
        and kept.events.size < at
        and kept.events.is_prefix_of(book.events)
        and book.events[kept.events.size].date > on
        and kept.is_in_order(on)
    } else {
      book.is_in_order(on)
    }

    if entry.event.date > on and as_it_stood is none { as_it_stood = book }
    book.record(entry.event) catch e {
      fail Error { line_number: entry.line_number, message: e.text() }
    }
  }

  as_it_stood else book
}

// The words before a line's comment. The line is refused if a reader could see other words in it.
fn words_of(line: Str) -> List<Str> {
  end = comment_start(line)
  if line[..end].chars.first_where(char => is_unseen(char)) is some(char) {
    code = Int(char).hex(4).upper_ascii()
    fail Expected { what: "a visible character, a space or a tab, but found U+{code}" }
  }

  if has_line_break(line[end..]) {
    fail Expected { what: "LF or CR LF to end each line, but found another kind of line break" }
  }

  // A word such as #3 could be meant as a name or as a comment. Bin#3 is a name.
  words = line[..end].words().list()
  if words.first_where(word => word.starts_with("#")) is some(word) {
    fail Expected { what: "a # with a space on each side to start a comment, but found {word}" }
  }

  words
}

const blank = ascii_set(" \t")

// A comment starts at a # that's a word by itself, or that begins the line's first word. With no
// comment, this is the end of the line.
fn comment_start(line: Str) -> Size {
  if line.trim_start().starts_with("#") { return line.find_or_end('#') }

  var at = 0
  for word in line.split_in(blank) {
    if word == "#" { return at }
    at += word.size + 1
  }

  line.size
}

// Any of these could make two names differ that look the same.
fn is_unseen(char: Char) -> Bool {
  char is not ' ' | '\t'
    and unicode.category(char) is :control | :format | :space_separator | :line_separator
      | :paragraph_separator
}

// An editor may show any of these as a new line, and then a comment would hide what looks like an
// event. Editors don't agree on them, so they're refused, and not taken for line endings.
fn has_line_break(comment: Str) -> Bool {
  unicode.trim(comment).chars
    .any(char => char is '\r' | '\u{b}' | '\u{c}' | '\u{85}' | '\u{2028}' | '\u{2029}')
}

fn parse_class(words: [Str]) -> Class {
  [
    _,
    name,
    "rest-years",
    rest,
    "inspections",
    count,
    "germination",
    least,
    "test-months",
    months,
  ] = words else fail Expected {
    what: "class NAME rest-years N inspections N germination N% test-months N",
  }

  Class {
    name,
    rest_years: Years.of(parse_count(rest)) else fail Expected { what: "at most 10000 years" },
    inspections: parse_count(count),
    min_germination: parse_percent(least),
    test_months: Months.of(parse_count(months)) else fail Expected { what: "1 to 120000 months" },
  }
}

fn parse_event(words: [Str]) -> Event {
  Event { date: parse_date(words[0]), action: parse_action(words[1..]) }
}

fn parse_action(words: [Str]) -> Action {
  match words {
    ["field", field, "clear-since", date] => :open_field(field, parse_date(date))
    ["other-crop", field] => :other_crop(field)
    ["receive", lot, weight, "as", class] => :receive(parse_portion(lot, weight), class)
    ["plant", lot, "in", field, "from", seed, weight] =>
      :plant(lot, field, parse_portion(seed, weight))
    ["inspect", lot, "pass"] => :inspect(lot, Finding.passed)
    ["inspect", lot, "fail"] => :inspect(lot, Finding.failed)
    ["inspect", lot, "as", class] => :inspect(lot, Finding.no_better_than(class))
    ["harvest", lot, weight] => :harvest(parse_portion(lot, weight))
    ["abandon", lot] => :abandon(lot)
    ["test", lot, percent] => :germination(lot, parse_percent(percent), none)
    ["test", lot, percent, "made", date] =>
      :germination(lot, parse_percent(percent), parse_date(date))
    ["split", lot, "into", ..] if words.size % 2 == 1 => :split(lot, parse_portions(words[3..]))
    ["blend", lot, "from", ..] if words.size % 2 == 1 => :blend(lot, parse_portions(words[3..]))
    ["sell", lot, weight] => :sell(parse_portion(lot, weight), none)
    ["sell", lot, weight, "to", buyer] => :sell(parse_portion(lot, weight), buyer)
    ["notice", lot] => :notice(lot, none)
    ["notice", lot, "to", buyer] => :notice(lot, buyer)
    ["return", lot, weight, "into", new] => :take_back(parse_portion(lot, weight), none, new)
    ["return", lot, weight, "from", buyer, "into", new] =>
      :take_back(parse_portion(lot, weight), buyer, new)
    ["discard", lot, weight] => :discard(parse_portion(lot, weight))
    else => fail Expected { what: form_of(words.first() else "") }
  }
}

table form_of(verb: Str) -> Str {
  "field"      => "field FIELD clear-since DATE"
  "other-crop" => "other-crop FIELD"
  "receive"    => "receive LOT WEIGHT as CLASS"
  "plant"      => "plant LOT in FIELD from LOT WEIGHT"
  "inspect"    => "inspect LOT pass, inspect LOT fail or inspect LOT as CLASS"
  "harvest"    => "harvest LOT WEIGHT"
  "abandon"    => "abandon LOT"
  "test"       => "test LOT N% or test LOT N% made DATE"
  "split"      => "split LOT into LOT WEIGHT ..."
  "blend"      => "blend LOT from LOT WEIGHT LOT WEIGHT ..."
  "sell"       => "sell LOT WEIGHT or sell LOT WEIGHT to BUYER"
  "notice"     => "notice LOT or notice LOT to BUYER"
  "return"     => "return LOT WEIGHT into LOT or return LOT WEIGHT from BUYER into LOT"
  "discard"    => "discard LOT WEIGHT"
  else         => "field, other-crop, receive, plant, inspect, harvest, abandon, test, split, blend, sell, notice, return or discard"
}

fn parse_portions(words: [Str]) -> List<Portion> {
  words.chunks(2).map(pair => parse_portion(pair[0], pair[1]))
}

fn parse_portion(lot: Str, weight: Str) -> Portion {
  Portion {
    lot,
    weight: parse_weight(weight) else fail Expected {
      what: "a weight of 1 or more whole grams, such as 250g or 12.5kg, but found {weight}",
    },
  }
}

// Nothing is rounded, so a part of a gram is refused.
fn parse_weight(word: Str) -> Weight? {
  if word.strip_suffix("kg") is some(number) {
    return Weight.of((try Kilograms.read(number)).units)
  }

  Weight.of(try (try word.strip_suffix("g")).to_int())
}

fn parse_date(word: Str) -> Date {
  Date.read(word) else fail Expected { what: "a date such as 2026-04-30, but found {word}" }
}

fn parse_count(word: Str) -> Size {
  if word.to_int() is some(number) and Size.of(number) is some(count) { return count }
  fail Expected { what: "a count, but found {word}" }
}

fn parse_percent(word: Str) -> Percent {
  if word.strip_suffix("%")?.to_int() is some(number) and Percent.of(number) is some(percent) {
    return percent
  }

  fail Expected { what: "a whole percentage from 0% to 100%, but found {word}" }
}
