import ./journal
import ./ladder { Percent }

test "a blend's downgrades name each lower ingredient, and quote its line once" (
  more: List<Percent>,
) {
  var text = "", blend = "2020-01-01 blend M from Top 1g Low 1g"
  for class in ["C2", "C1", "C0"] {
    text.add("class {class} rest-years 0 inspections 0 germination 0% test-months 1\n")
  }

  text.add("2020-01-01 receive Top 1g as C2\n2020-01-01 receive Low 1g as C0\n")
  var expected: List<Text> = ["M  C2 to C0: blended with Low"]
  for at, number in more {
    text.add("2020-01-01 receive L{at} 1g as C{number % 3}\n")
    blend.add(" L{at} 1g")
    if number % 3 < 2 { expected.push("M  C2 to C{number % 3}: blended with L{at}") }
  }

  expected.push("     line {more.size + 6}: {blend}")

  record = journal.parse(text + blend)
  book = record.book_on(Date { year: 2020, month: 1, day: 1 })
  expect downgrade_list(book, record.entries) == expected.join("\n") + "\n"
}
