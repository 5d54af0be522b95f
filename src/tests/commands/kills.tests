// Each change is tried with a kill, a power cut and a disk fault at each of its file operations.
import server/scenarios { check_all_or_nothing }
import /src/main {
  add_full_tube, damage_page, more_rows, repacking_count, sample_reads, splitting_count,
  with_sample_store,
}
import /src/samples { survey_of }

test "whatever fails, a load is all or nothing" with scenarios {
  with_sample_store(() => check_all_or_nothing("load s", input: more_rows, reads: sample_reads))
}

test "whatever fails, a store's first load is all or nothing" with scenarios {
  with_sample_store(() => check_all_or_nothing("load t sample.csv", reads: [
    "pages t", "profile t A",
  ]))
}

test "whatever fails, a correction in place is all or nothing" with scenarios {
  with_sample_store(() => check_all_or_nothing("correct s A 0 2111", reads: sample_reads))
}

test "whatever fails, a repack is all or nothing" with scenarios {
  with_sample_store(() => {
    add_full_tube(repacking_count)
    check_all_or_nothing("correct s F 49 900", reads: sample_reads)
  })
}

test "whatever fails, a split is all or nothing" with scenarios {
  with_sample_store(() => {
    add_full_tube(splitting_count)
    check_all_or_nothing("correct s F 49 900", reads: sample_reads)
  })
}

test "a new page whose sync failed is saved by the next run" with scenarios {
  with_sample_store(() => {
    add_full_tube(splitting_count)
    faults = "error(Disk.sync_yielding, 4, failed(other)), late_power_loss(after_failed_sync, 1)"
    check_all_or_nothing("correct s F 49 900", reads: sample_reads, replay: faults)
  })
}

test "whatever fails, a rescan in place is in all of its tubes or none" with scenarios {
  with_sample_store(
    () => check_all_or_nothing("rescan s", input: survey_of("A,1,5 B,0,"), reads: sample_reads)
  )
}

test "whatever fails, a rescan that lengthens, mends and splits is all or nothing" with scenarios {
  with_sample_store(() => {
    add_full_tube(splitting_count)
    damage_page(1)
    check_all_or_nothing(
      "rescan s",
      input: survey_of("A,4,5 B,0,1 B,1,2 F,49,900"),
      reads: sample_reads,
    )
  })
}
