// What the commands print.
import io
import unicode
import ./catalog { Catalog, TubeName }
import ./merge { Outcome, Tally }
import ./page { page_bytes }
import ./reading { Reading }
import ./store { Corrected, Ranking, Run, Stored }
import ./survey

pub fn loaded(runs: Map<TubeName, Run>) -> Text {
  var count = 0
  for _, run in runs { count += run.pages.sum(page => page.slots()) }
  "loaded {count.with_noun("reading", "readings")} into {runs.size.with_noun("tube", "tubes")}"
}

pub fn corrected(done: Corrected, new: Reading) -> Text {
  pages = done.numbers.map(number => "page {number}").join(" and ")
  "{done.was} -> {new}, {done.action.description} ({pages})"
}

// Prints a survey that `load` can read.
pub fn print_profile(tube: TubeName, pages: [Stored], first: Size, last: Size?) {
  Console.print(survey.header)
  for stored in pages {
    for slot, reading in stored.page.readings() {
      position = stored.span.first + slot
      if first <= position <= (last else position) { Console.print("{tube},{position},{reading}") }
    }
  }
}

pub fn print_packing(tubes: Map<TubeName, List<Stored>>) {
  var rows: List<List<Text>> = [
    ["tube", "positions", "page", "base", "width", "outliers", "gaps", "missing", "bytes"],
  ]
  for tube, pages in tubes {
    for stored in pages { rows.push(packing_row(tube, stored)) }
  }

  print_table(rows)
}

fn packing_row(tube: TubeName, stored: Stored) -> List<Text> {
  Stored { span, page } = stored
  gaps = page.gaps()
  [
    tube,
    span.positions(),
    "{span.extent.number}",
    "{page.layout.base}",
    "{page.layout.width}",
    "{page.outliers.size}",
    "{gaps.size}",
    "{gaps.sum(gap => gap.count)}",
    "{page.used_bytes()}/{page_bytes}",
  ]
}

pub fn print_tubes(listed: Catalog) {
  var rows: List<List<Text>> = [["tube", "readings", "pages"]]
  for tube, extents in listed.tubes {
    rows.push([tube, "{catalog.reading_count(extents)}", "{extents.size}"])
  }

  print_table(rows)
}

// The warnings come first, since a closed pipe would end the program partway through the table.
pub fn print_thinnest(ranking: Ranking) {
  for tube in ranking.unmeasured { print_problem("tube {tube} has no measured reading") }
  var rows: List<List<Text>> = [["tube", "thinnest", "position"]]
  for line in ranking.lines { rows.push([line.tube, "{line.reading}", "{line.position}"]) }
  print_table(rows)
}

pub fn print_rescan(tallies: Map<TubeName, Tally>, is_dry_run: Bool) {
  var rows: List<List<Text>> = [["tube"] + Outcome.all.map(outcome => "{outcome.name}")]
  var count = 0
  for tube, tally in tallies {
    rows.push(["{tube}"] + Outcome.all.map(outcome => "{tally.count(outcome)}"))
    count += tally.total()
  }

  print_table(rows)
  tubes = tallies.size.with_noun("tube", "tubes")
  verb = if is_dry_run { "would rescan" } else { "rescanned" }
  Console.print("{verb} {count.with_noun("reading", "readings")} in {tubes}")
}

pub fn print_problem(line: Str) { io.print_error("thickness: {line}") }

fn print_table(rows: [List<Text>]) { Console.print(unicode.format_table(rows, []).trim_end()) }
