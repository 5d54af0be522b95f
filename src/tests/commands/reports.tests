// What `profile`, `tubes` and `pages` print.
import server/scenarios
import /src/main { output_of, with_empty_machine, with_sample_store }
import /src/samples { survey_of, wall_survey }

test "a profile has what was loaded" with scenarios {
  with_sample_store(() => {
    expect output_of("profile s A") == survey_of("A,0,2110 A,1,missing A,2,0 A,3,2112")
    expect output_of("profile s A --from 1 --to 2") == survey_of("A,1,missing A,2,0")
    expect output_of("profile s B") == survey_of("B,0,-9223372036854775808 B,1,9223372036854775807")
  })
}

test "a profile is trimmed to its range, on either side of a page's end" with scenarios {
  with_empty_machine(() => {
    whole = wall_survey("A", 0, 3000)
    _ = output_of("load s", whole)
    rows = whole.lines()
    edges = [0, 1, 1183, 1184, 2367, 2368, 2999]
    for index, from in edges {
      expect output_of("profile s A --from {from}").lines()[1..] == rows[1 + from..]
      for to in edges[index..] {
        expect output_of("profile s A --from {from} --to {to}").lines()[1..]
          == rows[1 + from..2 + to]
      }
    }
  })
}

test "the tubes are listed, and each page's packing is shown" with scenarios {
  with_sample_store(() => {
    expect output_of("tubes s").lines()
      == ["tube  readings  pages", "A     4         1", "B     2         1"]
    expect output_of("pages s") == """
      tube  positions  page  base                  width  outliers  gaps  missing  bytes
      A     0-3        0     0                     12     0         1     1        27/512
      B     0-1        1     -9223372036854775808  0      1         0     0        27/512

      """
    expect output_of("pages s A") == """
      tube  positions  page  base  width  outliers  gaps  missing  bytes
      A     0-3        0     0     12     0         1     1        27/512

      """
  })
}
