# Notes

## Open questions
None.

## Rules that must always hold
1. Every reading comes back as the exact whole number that I entered.
2. A missing reading stays missing. It never becomes zero, and a zero never goes missing.
3. When a page is packed or repacked, no other base or width would make it smaller.
4. Correcting one reading changes no other, even if its page is repacked or split.
5. After a kill or a power cut, my load or correction is all there or not there at all, and nothing
   else has changed. If the command said that it succeeded, it's there. This supposes that a torn
   write harms no bytes outside it.
6. A file that's damaged, or from another copy of the store, is reported. It's never shown to me as
   readings.
7. Loading or correcting one tube never overwrites or cuts off another tube's pages, even if I've
   put an older catalog back.
8. Wherever my survey is cut off, a load stores either nothing or only readings that the whole
   survey has, exactly and at their own positions.
9. Every reading that I could read or correct before loads refused invisible characters, I still can.
10. After a rescan, each position in it holds exactly its row's reading, or the one that I asked to
    keep, and every other reading is as it was.
11. After a kill or a power cut, my rescan is there in all of its tubes or in none.
12. The reading that `thinnest` shows for a tube is the one that its profile has at that position,
    and the profile has none lower.
13. With `--below`, no tube that has a reading under my limit is left off the list.
14. A change never harms a store that's moved into its place.
15. A page that my store has since replaced, or never had, is never shown as its readings.
16. `thinnest --below` never passes over an unmeasured tube without naming it.

## Other rules
- Any signed 64-bit whole number is a reading, even a negative one. Any other number is refused.
- The supported widths are 0 to 64 bits.
- A position is an index along the tube, counted from 0.
- A power cut that ruins bytes outside the write, such as a whole disk sector, needn't be survived.
  The pages that it ruins are reported as damaged. Journaling whole sectors would break rule 7.
- In a survey, an empty cell is a missing reading too. A load refuses a position that's skipped or
  repeated, so a lost row can't shift a tube. Rows of different tubes may be mixed.
- A load with any mistake, or with no readings, stores nothing. It may leave an empty folder.
- A load reports the first line that has a mistake. Whether each tube begins where the stored one
  ends is checked only after the whole survey is read, so a cut-off is reported ahead of that.
- A survey that changes while it's read is reported ahead of its mistakes. Replacing it by `mv`
  isn't a change to the file that's being read.
- Input that's only a byte order mark isn't empty, so it's reported as cut off.
- A load never overwrites a reading, so the same survey is refused the second time.
- A correction can't lengthen a tube, and a profile's range can't go past its end.
- A tube's name is case-sensitive. It can't be empty, begin or end with a space, or have a comma, a
  double quote or a control character.
- A name's invisible character is reported ahead of its row's other mistakes, unless that line is
  cut off or isn't three cells of CSV.
- A page holds at most 4,096 readings. A load leaves room in each for four more outliers.
- Of two layouts that are equally small, the narrower is chosen.
- A correction that fits keeps the page's layout, even if another has become smaller. Corrections
  never merge pages, and nothing removes a tube.
- A damaged page stops only the commands that need it, and they print no readings. `thinnest` needs
  every page, even with `--below`, since a damaged one may have held a lower reading. A profile, a
  correction and a load name only the first damaged page that they meet.
- A rescan reports the survey's mistakes first, then an unknown tube or a hole, and then a damaged
  page. Of several, it names the first, taking the tubes in the survey's order.
- A rescan splits a page into the fewest that hold it, filling each in turn, with no room set aside.
  It never merges pages.
- With `--keep-measured`, a missing row past a tube's end adds a missing reading.
- In a store with no stamp, a rescan doesn't mend a page whose checksum is right but whose count is
  wrong. It exits with 3.
- A page that the disk fails to read isn't taken for damaged, so it stops a rescan that needs it.
- A rescan that changes nothing writes nothing of its own. Even so, and even if the store refuses it,
  it first finishes a change that a kill left in the journal. A dry run only reads that journal.
- A command waits while another is changing the store.
- A command's store is the folder that STORE named when it began, before its survey was read. If
  that store is removed, it exits with 3. If there was no such folder, a load or a rescan uses
  whatever is there once the survey is read.
- A change exits with 3 if another store's `stamp` is put in its folder after it has read the store,
  and before it commits.
- A store's files belong together, so copy or restore the whole folder, with any journal in it, and
  restore it into an empty folder. A file from an older copy or from another store is reported by
  every command, and nothing is changed.
- So is a pages file that's missing or cut short, and a damaged stamp. Removing the file `stamp` lets
  me read what's left, and the catalog is then taken at its word. An older pages file is still
  reported until its own stamp is cut off too (`truncate -s /512 pages`). A rescan can then mend it.
- A store from before stamps gets one from its next change, and older versions refuse it
  after that. Until then, a wrong file is noticed only if a count of pages or readings disagrees.
  In a store from before digests, the same goes for a pages file with no stamp at its end, while
  there's a journal.
- A store from before digests gets them from its next change, and older versions refuse it after
  that. Until then a load, a correction, a rescan or a dry run reads every page, so any page that
  the disk fails to read stops it. A rescan that changes nothing isn't such a change.
- A catalog that lists a page twice, or skips one, is damaged.
