// Stores that earlier versions wrote.
import server/scenarios { check_all_or_nothing, run_command, write_file }
import /src/main {
  bytes_of, damaged, failure, output_of, put_back_first_page, store_files, thinnest_header,
  unstamped_pages, with_empty_machine,
}
import /src/samples { from_hex, survey_of, wall_survey }

// Runs a test on the files that a version from before stamps wrote for `wall_survey("A", 0, 4)`.
fn with_unstamped_store(scene: fn()) {
  with_empty_machine(() => {
    write_file(
      "s/catalog",
      from_hex("746869636b6e65737320310a691c8802819c45624141a102766bd8f40004"),
    )
    write_file(
      "s/pages",
      from_hex("18adef9c04003408000000000000020000e4") + List.filled(494, u8(0)),
    )
    expect output_of("profile s A") == wall_survey("A", 0, 4)
    scene()
  })
}

test "the thinnest tubes of a store from before stamps are listed, and it gets none"
    with scenarios {
  with_unstamped_store(() => {
    before = store_files()
    expect output_of("thinnest s") == "{thinnest_header}\nA     2100      0\n"
    expect store_files() == before
  })
}

test "a store from before stamps gets one from its next change" with scenarios {
  with_unstamped_store(() => {
    older = bytes_of("s/pages")
    _ = output_of("correct s A 0 900")
    write_file("s/pages", older)
    expect run_command("profile s A") == failure(3, unstamped_pages)
  })
}

test "a store from before stamps has every page protected by its next change" with scenarios {
  with_unstamped_store(() => {
    _ = output_of("load t", survey_of("Z,0,77 Z,1,77 Z,2,77 Z,3,77"))
    _ = output_of("load s", survey_of("B,0,2110"))
    put_back_first_page(bytes_of("t/pages"))
    expect run_command("profile s A") == damaged(0, "A", "0-3")
  })
}

test "a store from before digests gets them even from a correction that changes nothing"
    with scenarios {
  with_unstamped_store(() => {
    _ = output_of("load t", survey_of("Z,0,77 Z,1,77 Z,2,77 Z,3,77"))
    _ = output_of("correct s A 0 2100")
    expect output_of("profile s A") == wall_survey("A", 0, 4)
    put_back_first_page(bytes_of("t/pages"))
    expect run_command("profile s A") == damaged(0, "A", "0-3")
  })
}

test "whatever fails, the change that first stamps a store is all or nothing" with scenarios {
  with_unstamped_store(() => check_all_or_nothing("correct s A 0 900", reads: ["profile s A"]))
}

test "whatever fails, a rescan of a store from before stamps is all or nothing" with scenarios {
  with_unstamped_store(() => {
    check_all_or_nothing("rescan s", input: survey_of("A,0,900 A,4,5"), reads: ["profile s A"])
  })
}

test "a stored tube with a no-break space in its name can be read and corrected" with scenarios {
  with_empty_machine(() => {
    // A version that accepted such names wrote these files.
    stamp =
      from_hex("746869636b6e65737320310a6706fb8b82aecbeef81fc4dcb9e4f5c3bbd31f486049ed16732dd7")
    write_file(
      "s/catalog",
      from_hex("746869636b6e65737320310a29ebd2fe819c45624341c2a0a102766bd8f40001"),
    )
    write_file("s/pages", from_hex("d26c6ccd01008403") + List.filled(504, u8(0)) + stamp)
    write_file("s/stamp", stamp)

    tube = "A\u{a0}"
    expect output_of("load s", wall_survey("A", 0, 2)) == "loaded 2 readings into 1 tube\n"
    expect output_of("tubes s").lines()[1..] == ["{tube}    1         1", "A     2         1"]
    expect output_of("pages s '{tube}'").lines()[1].starts_with("{tube}    0-0        0     900 ")
    expect output_of("correct s '{tube}' 0 901").starts_with("{tube} at 0: 900 -> 901,")
    expect output_of("profile s '{tube}'") == survey_of("{tube},0,901")
    expect output_of("profile s A") == wall_survey("A", 0, 2)
  })
}
