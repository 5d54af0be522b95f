// A store that has lost a whole file, or has one from an older copy or another store.
import server/scenarios { read_file_bytes, remove_file, run_command, write_file }
import /src/main {
  bytes_of, failure, mixed_files, output_of, unstamped_pages, with_empty_machine, with_sample_store,
}
import /src/samples { survey_of, wall_survey }

test "a catalog from before a load is reported, and the load's readings are kept" with scenarios {
  with_empty_machine(() => {
    _ = output_of("load s", wall_survey("A", 0, 3000))
    older = bytes_of("s/catalog")
    _ = output_of("load s", wall_survey("B", 0, 3000))
    (newer, pages) = (bytes_of("s/catalog"), bytes_of("s/pages"))

    write_file("s/catalog", older)
    for command in ["correct s A 0 2101", "load s", "tubes s", "pages s", "profile s A"] {
      expect run_command(command, input: wall_survey("C", 0, 1))
        == failure(3, "the store has pages that its catalog doesn't list")
      expect bytes_of("s/pages") == pages and read_file_bytes("s/journal") is none
    }

    write_file("s/catalog", newer)
    expect output_of("profile s B") == wall_survey("B", 0, 3000)
  })
}

test "a pages file from before a correction isn't shown as readings" with scenarios {
  with_sample_store(() => {
    older = bytes_of("s/pages")
    _ = output_of("correct s A 0 900")
    write_file("s/pages", older)
    expect run_command("profile s A") == failure(3, mixed_files)
  })
}

test "another store's catalog doesn't give one tube's readings to another" with scenarios {
  with_empty_machine(() => {
    _ = output_of("load s", survey_of("A,0,900 B,0,2110"))
    _ = output_of("load t", survey_of("B,0,2110 A,0,900"))
    write_file("s/catalog", bytes_of("t/catalog"))
    expect run_command("profile s A") == failure(3, mixed_files)
  })
}

test "nothing is loaded over a catalog from before a short load" with scenarios {
  with_sample_store(() => {
    older = bytes_of("s/catalog")
    _ = output_of("load s", wall_survey("A", 4, 5))
    (newer, profile) = (bytes_of("s/catalog"), output_of("profile s A"))

    write_file("s/catalog", older)
    expect run_command("load s", input: wall_survey("C", 0, 1)) == failure(3, mixed_files)
    expect run_command("tubes s") == failure(3, mixed_files)

    write_file("s/catalog", newer)
    expect output_of("profile s A") == profile
  })
}

test "nothing is loaded while the pages file is missing" with scenarios {
  with_sample_store(() => {
    remove_file("s/pages")
    expect run_command("load s", input: wall_survey("C", 0, 1)) == failure(3, unstamped_pages)
    expect read_file_bytes("s/pages") is none
  })
}
