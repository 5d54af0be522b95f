// What a correction does, says and refuses.
import server/scenarios { read_file_bytes, run_command }
import /src/main {
  add_full_tube, failure, output_of, repacking_count, splitting_count, with_sample_store,
}
import /src/samples { survey_of }

test "a correction says what it did" with scenarios {
  with_sample_store(() => {
    expect output_of("correct s A 0 2111") == "A at 0: 2110 -> 2111, overwrote bits (page 0)\n"
    expect output_of("correct s A 1 0") == "A at 1: missing -> 0, removed an exception (page 0)\n"
    expect output_of("correct s A 2 missing")
      == "A at 2: 0 -> missing, added an exception (page 0)\n"
    expect output_of("correct s A 3 -7") == "A at 3: 2112 -> -7, added an exception (page 0)\n"
    expect output_of("profile s A") == survey_of("A,0,2111 A,1,0 A,2,missing A,3,-7")
  })
}

test "a full page is repacked if that makes room, and otherwise split" with scenarios {
  (count, action) = each(
    (repacking_count, "repacked the page (page 2)"),
    (splitting_count, "split the page (page 2 and page 3)"),
  )
  with_sample_store(() => {
    add_full_tube(count)
    expect output_of("correct s F 49 900") == "F at 49: 2100 -> 900, {action}\n"
  })
}

test "a correction that's refused changes nothing" with scenarios {
  with_sample_store(() => {
    before = read_file_bytes("s/pages")
    expect run_command("correct s A 4 1") == failure(1, "tube A has positions 0 to 3, and no 4")
    expect run_command("correct s C 0 1") == failure(1, "there's no tube C")
    expect run_command("correct t A 0 1") == failure(1, "there's no store in that folder")
    for bad in ["2.5", "''", "9223372036854775808"] {
      expect run_command("correct s A 0 {bad}").exit_code == 2
    }

    expect read_file_bytes("s/pages") == before
  })
}
