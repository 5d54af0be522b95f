# Notes

## Rules that must always hold
1. Every reading comes back as the exact whole number that I entered. A missing reading never
   becomes zero, and a zero never goes missing.
2. When a page is packed or repacked, no other base or width would make it smaller.
3. A correction or a rescan leaves each of its positions with exactly the reading that I gave, or the
   one that I asked to keep. It changes no other reading, even if a page is repacked or split.
4. A change never harms what it wasn't meant for. It never overwrites or cuts off another tube's
   pages, even if I've put an older catalog back, and it leaves alone a store that's moved into its
   place.
5. After a kill or a power cut, my load, correction or rescan is all there, in all of its tubes, or
   not there at all, and nothing else has changed. If the command said that it succeeded, it's there.
   This supposes that a torn write harms no bytes outside it.
6. A file or a page that's damaged, or from another store or another copy of mine, is reported. It's
   never shown to me as readings.
7. Wherever my survey is cut off, a load stores either nothing or only readings that the whole
   survey has, exactly and at their own positions.
8. `thinnest` never hides a thin tube. The reading that it shows is the one that the tube's profile
   has at that position, and the profile has none lower. With `--below`, it lists every tube that has
   a reading under my limit, and names every tube that has no measured reading.

## Other rules

### Surveys
- A load takes an empty cell for a missing reading, as a rescan does.
- Rows of different tubes may be mixed.
- Any signed 64-bit whole number is a reading, even a negative one. Any other number is refused.
- A tube's name is case-sensitive. It can't be empty, begin or end with a space, or have a comma, a
  double quote or a control character.
- A load with any mistake, or with no readings, stores nothing. It may leave an empty folder.
- Input that's only a byte order mark isn't empty, so it's reported as cut off.
- Replacing a survey by `mv` isn't a change to the file that's being read.

### Which mistake is reported
- A survey that changes while it's read is reported ahead of its mistakes.
- A load reports the first line that has a mistake. Whether each tube begins where the stored one
  ends is checked only after the whole survey is read, so a cut-off is reported ahead of that.
- A name's invisible character is reported ahead of its row's other mistakes, unless that line is
  cut off or isn't three cells of CSV.
- A rescan reports the survey's mistakes first, then an unknown tube or a hole, and then a damaged
  page. Of several, it names the first, taking the tubes in the survey's order.

### Tubes and pages
- A load never overwrites a reading, so the same survey is refused the second time.
- A correction can't lengthen a tube, and a profile's range can't go past its end. Nothing removes
  a tube.
- With `--keep-measured`, a missing row past a tube's end adds a missing reading.
- A page holds at most 4,096 readings. A load leaves room in each for four more outliers.
- Of two layouts that are equally small, the narrower is chosen.
- A correction that fits keeps the page's layout, even if another has become smaller.
- A rescan splits a page into the fewest that hold it, filling each in turn, with no room set aside.

### A command and its store
- A command waits while another is changing the store.
- A command's store is the folder that STORE named when it began, before its survey was read. If
  that store is removed, it exits with 3. If there was no such folder, a load or a rescan uses
  whatever is there once the survey is read.
- A change exits with 3 if another store's `stamp` is put in its folder after it has read the store,
  and before it commits.
- A rescan that changes nothing writes nothing of its own. Even so, and even if the store refuses it,
  it first finishes a change that a kill left in the journal. A dry run only reads that journal.

### Damage
- A damaged page stops only the commands that need it. `thinnest` needs every page, even with
  `--below`, since a damaged one may have held a lower reading. A profile, a correction and a load
  name only the first damaged page that they meet.
- A page that the disk fails to read isn't taken for damaged, so it stops a rescan that needs it.
- A catalog that lists a page twice, or skips one, is damaged.
- A whole file from an older copy or from another store is reported by every command, and nothing is
  changed. So is a pages file that's missing or cut short, and a damaged stamp.
- Removing the file `stamp` lets me read what's left, and the catalog is then taken at its word. An
  older pages file is still reported until its own stamp is cut off too (`truncate -s /512 pages`).
  A rescan can then mend it.
- A power cut that ruins bytes outside the write, such as a whole disk sector, needn't be survived.
  The pages that it ruins are reported as damaged. Journaling whole sectors would break rule 4.

### Older stores
- A store from before stamps or digests gets them from its next change. A rescan that changes nothing
  isn't such a change. Older versions refuse the store after that.
- Until it has digests, a load, a correction, a rescan or a dry run reads every page, so any page
  that the disk fails to read stops it.
- Until it has a stamp, a wrong file is noticed only if a count of pages or readings disagrees. In a
  store from before digests, the same goes for a pages file with no stamp at its end, while there's
  a journal.
- In a store with no stamp, a rescan doesn't mend a page whose checksum is right but whose count is
  wrong. It exits with 3.
