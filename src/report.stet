// What the commands print.
import ./catalog { TubeName }
import ./reading { Reading }
import ./store { Corrected, Run, Stored }
import ./survey

pub fn loaded(runs: Map<TubeName, Run>) -> Text {
  var count = 0
  for _, run in runs { count += run.pages.sum(page => page.slots()) }
  "loaded {count.with_noun("reading", "readings")} into {runs.size.with_noun("tube", "tubes")}"
}

pub fn corrected(done: Corrected, new: Reading) -> Text {
  pages = done.numbers.map(number => "page {number}").join(" and ")
  "{done.was} -> {new}, {done.action.description} ({pages})"
}

// Prints a survey that `load` can read.
pub fn print_profile(tube: TubeName, pages: [Stored], first: Size, last: Size?) {
  Console.print(survey.header)
  for stored in pages {
    for slot, reading in stored.page.readings() {
      position = stored.span.first + slot
      if first <= position <= (last else position) { Console.print("{tube},{position},{reading}") }
    }
  }
}
