# Notes

## Open questions
- SPEC.md gives no range for a reading. Any signed 64-bit whole number is stored, even a negative
  one, and a number outside that range is refused. Should a thickness below zero be refused too?
- SPEC.md doesn't say which widths are supported. Every width from 0 to 64 bits is.
- SPEC.md doesn't say how points are numbered. A position is an index along the tube that counts
  from 0, and not a distance.

## Rules that must always hold
1. Every reading comes back as the exact whole number that I entered.
2. A missing reading stays missing. It never becomes zero, and a zero never goes missing.
3. When a page is packed or repacked, no other base or width would make it smaller.
4. Correcting one reading changes no other, even if its page is repacked or split.
5. After a kill or a power cut, my load or correction is all there or not there at all, and nothing
   else has changed. If the command said that it succeeded, it's there.
6. A damaged file is reported. It's never shown to me as readings.
