# Notes

## Open questions
- SPEC.md gives no range for a reading. Any signed 64-bit whole number is stored, even a negative
  one, and a number outside that range is refused. Should a thickness below zero be refused too?
- SPEC.md doesn't say which widths are supported. Every width from 0 to 64 bits is.
- SPEC.md doesn't say how points are numbered. A position is an index along the tube that counts
  from 0, and not a distance.

## Rules that must always hold
1. Every reading comes back as the exact whole number that I entered.
2. A missing reading stays missing. It never becomes zero, and a zero never goes missing.
3. When a page is packed or repacked, no other base or width would make it smaller.
4. Correcting one reading changes no other, even if its page is repacked or split.
5. After a kill or a power cut, my load or correction is all there or not there at all, and nothing
   else has changed. If the command said that it succeeded, it's there.
6. A damaged file is reported. It's never shown to me as readings.
7. Loading or correcting one tube never overwrites or cuts off another tube's pages, even if I've
   put an older catalog back.

## Other rules
- In a survey, an empty cell is a missing reading too. A position that's skipped or repeated is
  refused, so a lost row can't shift a tube. Rows of different tubes may be mixed.
- A load with any mistake, or with no readings, stores nothing.
- A load never overwrites a reading, so the same survey is refused the second time.
- A correction can't lengthen a tube, and a profile's range can't go past its end.
- A tube's name is case-sensitive. It can't be empty, begin or end with a space, or have a comma, a
  double quote or a control character.
- A page holds at most 4,096 readings. A load leaves room in each for four more outliers.
- Of two layouts that are equally small, the narrower is chosen.
- A correction that fits keeps the page's layout, even if another has become smaller. Corrections
  never merge pages, and nothing removes a tube.
- A damaged page stops only the commands that need it, and they print no readings.
- A command waits while another is changing the store.
- A store's files belong together, so copy or restore the whole folder, with any journal in it. If
  one file is put back from an older copy:
  - A catalog that lacks a later page is reported by every command, and nothing is changed. So is a
    journal from before a later load or split.
  - A catalog from before a load that only lengthened a tube's last page makes that page read as
    damaged, and `tubes` shows the older count.
  - A pages file is reported only where a page is gone, or has a different number of readings. So it
    can undo corrections unnoticed, and so can a journal from before a later correction of its page.
- A catalog that lists a page twice, or skips one, is damaged.
