// What a rescan does, counts and refuses.
import server/scenarios { read_file_bytes, run_command, write_file }
import /src/main {
  failure, output_of, rescan_header, store_files, with_empty_machine, with_sample_store,
}
import /src/samples { survey_of }

test "a rescan replaces and adds readings, and counts each row once" with scenarios {
  first =
    survey_of("T2,0,2110 T2,1,missing T2,2,2112 T2,3,940 T2,4,2111 T2,5,missing T1,0,2100 T1,1,0")
  again =
    survey_of("T1,1,missing T2,0,2110 T2,1,0 T1,2,2098 T2,3, T2,4,1990 T1,3,missing T2,5,missing")
  with_empty_machine(() => {
    write_file("again.csv", again)
    expect output_of("load s", first) == "loaded 8 readings into 2 tubes\n"
    expect output_of("rescan s again.csv --dry-run") == """
      {rescan_header}
      T2    2     1        1       1     0      0
      T1    0     0        0       1     2      0
      would rescan 8 readings in 2 tubes

      """
    expect output_of("rescan s again.csv --keep-measured") == """
      {rescan_header}
      T2    3     1        1       0     0      0
      T1    1     0        0       0     2      0
      rescanned 8 readings in 2 tubes

      """
    expect run_command("rescan s", input: survey_of("T2,2,1 T1,4,2097 T1,6,2096"))
      == failure(1, "tube T1 would have a hole, as position 5 has no row")
    expect run_command("rescan s", input: survey_of("T2,2,1 T1,0,2 T2,2,3"))
      == failure(1, "line 4: this tube's next position has to be above 2")
    expect run_command("rescan s", input: survey_of("T2,2,1 T3,0,2"))
      == failure(1, "there's no tube T3")
    expect output_of("rescan s", survey_of("T2,0,missing T2,6,2109")) == """
      {rescan_header}
      T2    0     0        0       1     1      0
      rescanned 2 readings in 1 tube

      """
    expect output_of("profile s T2")
      == survey_of("T2,0,missing T2,1,0 T2,2,2112 T2,3,940 T2,4,1990 T2,5,missing T2,6,2109")
    expect output_of("profile s T1") == survey_of("T1,0,2100 T1,1,0 T1,2,2098 T1,3,missing")
  })
}

test "a rescan that's refused changes and creates nothing" with scenarios {
  (folder, rows, message) = each(
    ("t", "A,0,1", "there's no store in that folder"),
    ("s", "A,0,1 C,0,1", "there's no tube C"),
    ("s", "A,0,1 B,3,1", "tube B would have a hole, as position 2 has no row"),
    ("s", "A,4,1 A,72057594037927936,1", "tube A would have a hole, as position 5 has no row"),
    ("t", "A,1,1 A,0,1", "line 3: this tube's next position has to be above 1"),
    ("s", "C,0,1 A,9,1 A,9,1", "line 4: this tube's next position has to be above 9"),
  )
  with_sample_store(() => {
    before = store_files()
    for command in ["rescan {folder}", "rescan {folder} --dry-run"] {
      expect run_command(command, input: survey_of(rows)) == failure(1, message)
    }

    expect store_files() == before and read_file_bytes("t/pages") is none
  })
}
