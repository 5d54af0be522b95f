// Files that earlier versions wrote.
import io
import system { FakeDisk }
import /src/samples { from_hex, s, wall }
import /src/store { correct, load_one, profile, remove_stamps }

with Fs, Disk, FileInfo, FileControl = FakeDisk.new()

test "a journal that was written before journals had `readings_before` is still applied" {
  load_one("A", 0, wall(4))
  remove_stamps()

  // This loads a reading of 7 into tube B.
  head = from_hex("746869636b6e65737320310acafe3e0783d6397c97eef801620159000286df5645010007")
  tail = from_hex("819c45644141a102766bd8f400044142a102766bd8f40101")
  io.save("s/journal", head + List.filled(505, u8(0)) + tail)

  expect correct(s(), "B", 0, :missing).was == :measured(7)
  expect profile("A") == wall(4) and profile("B") == [:missing] and not io.exists("s/journal")
}
