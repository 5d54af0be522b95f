# Reviews

## 2027-01-08, of c8801d7

I found two bugs. Each needs something outside the program to touch the store's files.

### 1. A rescan overwrites a store that's moved into its folder's place while it runs

```sh
survey() {  # NAME TUBES BASE SPREAD
  awk -v n=$1 -v T=$2 -v b=$3 -v s=$4 'BEGIN { print "tube,position,reading"
    for (t = 0; t < T; t++) for (p = 0; p < 5000; p++) print n t "," p "," b + p % s }'
}
survey T 1000 2100 16 | thickness load a
survey X 1000 1700 16 | thickness load b
survey T 500 2000 256 > again.csv

thickness rescan a again.csv &
while flock -ns a true; do sleep 0.01; done; sleep 0.2  # until it's at work on the store
mv a a.old; mv b a; wait

thickness profile a X900 --to 0
thickness profile a T900 --to 0
```

**Right answer:** The rescan goes into the store that it read, or exits with 3 and changes nothing.
Either way X900 reads 1700, and T900, wherever it's shown, reads 2100. That's NOTES.md's rules 1, 6
and 10.

**What it did:** It printed `rescanned 2,500,000 readings in 500 tubes` and exited with 0. All 1,000
X tubes are gone (`there's no tube X900`), and T900 reads 1700, which is X900's reading. `pages`
finds nothing wrong, and `thinnest a --below 1800` lists 500 T tubes that never had such a reading.
`a.old` doesn't have the rescan.

A whole exchanger's rescan is open to this for many seconds. I saw it in two more ways, each in place
of the two `mv`s:
- `mv a a.old`, and then a `load a` of a new tube N, as when starting a new year's store. Both
  commands succeed, but then there's no tube N, and `thinnest` reports a damaged page.
- After `correct a T900 7 940`, copying the `pages` file from before that correction into `a`.
  Between commands that file is reported. During the rescan it never is: T900 at 7 is back to 2107,
  and `thinnest a --below 1500` lists nothing and exits with 0.

### 2. A pages file that's partly from another copy is shown as readings

```sh
printf 'tube,position,reading\nA,0,2110\nB,0,2110\n' | thickness load s
cp -a s old
thickness correct s A 0 940
dd if=old/pages of=s/pages bs=512 count=1 conv=notrunc  # like a restore in place that's cut off
thickness profile s A
thickness thinnest s --below 1500
```

**Right answer:** Exit 3 and no readings. Rule 6 says that a file that's damaged, or from another
copy, is reported and never shown. This store has its stamp and no journal, so none of NOTES.md's
exceptions applies.

**What it did:** The profile has `A,0,2110`, so the correction is undone, and `thinnest` leaves A off
the plugging list. `thinnest` and `pages` exit with 0. Page 0 of an unrelated store, whose one tube
has the reading 77, passes in the same way, as `A,0,77`.

An ordinary backup can make such a file. I ran a rescan that split no page while a slow `tar` was
partway through `pages`. tar warned that the file had changed, but the copy passed `pages`, with the
old readings in T0 and the rescan's in T499. Nothing tells the user not to copy a store that's in use.

### For the owner to decide

The first five are named in README.md or NOTES.md. I tried each, and each could hurt:
- With `stamp` removed, in a store from before stamps, or with an unstamped pages file beside a
  journal, an older pages file undoes corrections with no warning. A reading of 940 went back to 2110.
- A survey that's cut exactly between rows is taken as whole, by a rescan too. There, the tubes that
  were cut off keep their last survey's readings, and only the printed count shows it.
- Without `--keep-measured`, a rescan's empty cell erases a measured pit, and the tube drops off
  `thinnest --below`. The report counts it under `lost`.
- A tube with no measured reading is left off `thinnest --below` (the open question in NOTES.md).
- Invisible characters that aren't on the list (U+034F, U+3164, U+FE0F), and the two spellings of é,
  each make a second tube that looks like the first.
- One damaged page stops `thinnest` and `pages STORE` with just `page 1 of the store is damaged`. To
  learn which tube to rescan, you have to try the tubes one by one.
- One damaged byte in `catalog` makes every reading unreadable, and only a backup brings them back.

### What else I tried, and found right
- 6,600 random loads, corrections, rescans, dry runs and mends through the built program, with every
  profile, rescan report and `thinnest` list compared with a model. The readings had widths from 0 to
  64 bits, both ends of the range, gaps and ties.
- About 40 odd surveys (stray CRs and quotes, Latin-1, a repeated header, huge positions), tubes named
  like options, and the edges of `--below`, `--from` and `--to`.
- 200 kills during a rescan's commit, 92 of which left a journal; 200 corrections at once; a pages
  file that couldn't grow; and full or closed output.
- Links to a store and inside one, a store inside another, and a folder with the user's own file
  named `pages`, `catalog`, `stamp` or `journal`.
- 30 million readings in 1, 5,000 and 50,000 tubes, and 300,000 short tubes. `thinnest` took at most
  0.7 s. With four jobs running at once, a load took 16 to 89 s and a rescan 15 to 75 s at that size.
  The slowest had 64-bit readings, or 50,000 tubes whose rows were mixed.

I didn't try a real power cut or a cold disk.
