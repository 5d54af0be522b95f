# Reviews

## 2027-01-08, of c8801d7

I found two bugs. Each needs something outside the program to touch the store's files.

### 1. A rescan overwrites a store that's moved into its folder's place while it runs

```sh
survey() {  # NAME TUBES BASE SPREAD
  awk -v n=$1 -v T=$2 -v b=$3 -v s=$4 'BEGIN { print "tube,position,reading"
    for (t = 0; t < T; t++) for (p = 0; p < 5000; p++) print n t "," p "," b + p % s }'
}
survey T 1000 2100 16 | thickness load a
survey X 1000 1700 16 | thickness load b
survey T 500 2000 256 > again.csv

thickness rescan a again.csv &
while flock -ns a true; do sleep 0.01; done; sleep 0.2  # until it's at work on the store
mv a a.old; mv b a; wait

thickness profile a X900 --to 0
thickness profile a T900 --to 0
```

**Right answer:** The rescan goes into the store that it read, or exits with 3 and changes nothing.
Either way X900 reads 1700, and T900, wherever it's shown, reads 2100. That's NOTES.md's rules 1, 6
and 10.

**What it did:** It printed `rescanned 2,500,000 readings in 500 tubes` and exited with 0. All 1,000
X tubes are gone (`there's no tube X900`), and T900 reads 1700, which is X900's reading. `pages`
finds nothing wrong, and `thinnest a --below 1800` lists 500 T tubes that never had such a reading.
`a.old` doesn't have the rescan.

A whole exchanger's rescan is open to this for many seconds. I saw it in two more ways, each in place
of the two `mv`s:
- `mv a a.old`, and then a `load a` of a new tube N, as when starting a new year's store. Both
  commands succeed, but then there's no tube N, and `thinnest` reports a damaged page.
- After `correct a T900 7 940`, copying the `pages` file from before that correction into `a`.
  Between commands that file is reported. During the rescan it never is: T900 at 7 is back to 2107,
  and `thinnest a --below 1500` lists nothing and exits with 0.

### 2. A pages file that's partly from another copy is shown as readings

```sh
printf 'tube,position,reading\nA,0,2110\nB,0,2110\n' | thickness load s
cp -a s old
thickness correct s A 0 940
dd if=old/pages of=s/pages bs=512 count=1 conv=notrunc  # like a restore in place that's cut off
thickness profile s A
thickness thinnest s --below 1500
```

**Right answer:** Exit 3 and no readings. Rule 6 says that a file that's damaged, or from another
copy, is reported and never shown. This store has its stamp and no journal, so none of NOTES.md's
exceptions applies.

**What it did:** The profile has `A,0,2110`, so the correction is undone, and `thinnest` leaves A off
the plugging list. `thinnest` and `pages` exit with 0. Page 0 of an unrelated store, whose one tube
has the reading 77, passes in the same way, as `A,0,77`.

An ordinary backup can make such a file. I ran a rescan that split no page while a slow `tar` was
partway through `pages`. tar warned that the file had changed, but the copy passed `pages`, with the
old readings in T0 and the rescan's in T499. Nothing tells the user not to copy a store that's in use.

### For the owner to decide

The first five are named in README.md or NOTES.md. I tried each, and each could hurt:
- With `stamp` removed, in a store from before stamps, or with an unstamped pages file beside a
  journal, an older pages file undoes corrections with no warning. A reading of 940 went back to 2110.
- A survey that's cut exactly between rows is taken as whole, by a rescan too. There, the tubes that
  were cut off keep their last survey's readings, and only the printed count shows it.
- Without `--keep-measured`, a rescan's empty cell erases a measured pit, and the tube drops off
  `thinnest --below`. The report counts it under `lost`.
- A tube with no measured reading is left off `thinnest --below` (the open question in NOTES.md).
- Invisible characters that aren't on the list (U+034F, U+3164, U+FE0F), and the two spellings of é,
  each make a second tube that looks like the first.
- One damaged page stops `thinnest` and `pages STORE` with just `page 1 of the store is damaged`. To
  learn which tube to rescan, you have to try the tubes one by one.
- One damaged byte in `catalog` makes every reading unreadable, and only a backup brings them back.

### What else I tried, and found right
- 6,600 random loads, corrections, rescans, dry runs and mends through the built program, with every
  profile, rescan report and `thinnest` list compared with a model. The readings had widths from 0 to
  64 bits, both ends of the range, gaps and ties.
- About 40 odd surveys (stray CRs and quotes, Latin-1, a repeated header, huge positions), tubes named
  like options, and the edges of `--below`, `--from` and `--to`.
- 200 kills during a rescan's commit, 92 of which left a journal; 200 corrections at once; a pages
  file that couldn't grow; and full or closed output.
- Links to a store and inside one, a store inside another, and a folder with the user's own file
  named `pages`, `catalog`, `stamp` or `journal`.
- 30 million readings in 1, 5,000 and 50,000 tubes, and 300,000 short tubes. `thinnest` took at most
  0.7 s. With four jobs running at once, a load took 16 to 89 s and a rescan 15 to 75 s at that size.
  The slowest had 64-bit readings, or 50,000 tubes whose rows were mixed.

I didn't try a real power cut or a cold disk.

## 2027-01-08, of ffabaf1

I looked where the review above didn't, and found one more bug. The code hasn't changed, so bugs 1
and 2 are still open.

### 3. A survey that's overwritten while it's read stores a reading that nobody took

```sh
survey() {  # LOWEST
  awk -v b=$1 'BEGIN { print "tube,position,reading"
    for (t = 0; t < 300; t++) for (p = 0; p < 4000; p++) print "T" t "," p "," b + p * 7 % 16 }'
}
survey 1984 > survey.csv  # readings of 1984 to 1999
survey 2000 > newer.csv   # readings of 2000 to 2015

thickness load s survey.csv &
sleep 0.25; cp newer.csv survey.csv; wait  # here, any delay from 0.1 to 0.35 s does it

thickness thinnest s --below 1500
```

**Right answer:** The store has one of the two surveys, whole, or the load exits with 3 and stores
nothing. No tube is listed, since neither survey has a reading under 1984. SPEC.md and rule 1 say that
every reading is the exact number that was entered.

**What it did:** It printed `loaded 1,200,000 readings into 300 tubes`, which is the right count, and
exited with 0. `thinnest` lists T250 for plugging, with 1009 at position 1727. The surveys have 1993
and 2009 there. The rows before that one are from the first survey, and those after it are from the
second. `pages` finds nothing wrong. That happened in 10 runs of 10.

`rescan` does the same, and so does `load s < survey.csv`. I chose the sizes so that the surveys meet
inside a reading. With others I got the mixture without the made-up number, or, more often, exit 3
with `it's busy`. Replacing the survey by `mv` did no harm.

### More for the owner to decide
- Readers can keep a change waiting without end. With two loops of `thinnest` on 5,000 tubes of 6,000
  readings, a 10 ms correction waited 11 s in one run. In another it waited 129 s, until the loops
  stopped. It says after 10 s that it's waiting. Two loops of `profile` didn't hold it up.
- After a killed rescan, copying the backup from just before it over the folder doesn't bring the old
  readings back. The journal is still there, so the rescan is shown, with no warning. NOTES.md does
  say to restore into an empty folder. Likewise, a journal from a rescan that was killed in a fresh
  copy of the store passes for the store's own, though rule 6 makes no exception for it.
- A damaged journal stops every command, and nothing says what to do. Removing it, and then `stamp` as
  NOTES.md suggests for the next error, left a rescan in one of its two tubes, with exit 0.
- A copy made with hard links (`cp -al`) isn't separate. A correction in the copy overwrote the
  original's reading. The original was then refused, and with `stamp` removed it showed the copy's.
- A survey that's still being written is read only as far as it went when the load began. If that's
  the end of a row, the load succeeds, even if the rest arrives long before it finishes.
- Rescans loosen the packing, and nothing tightens it again. After ten, a store was 1.4 times the size
  of a fresh load of the same readings. After eleven that were each noisier, it was 3.8 times.
- NOTES.md says that older versions refuse a stamped store. The first (8236bf9) corrects it, and
  today's version then refuses the store, as its pages file has no stamp.

### What else I tried, and found right
- 7,008 runs of the built program with a kill, a Ctrl-C or an error (EIO, ENOSPC, EACCES, EINTR) at
  one of its file system calls, in loads, corrections, rescans and the recovery from an earlier kill.
  Each change was whole or absent, and running it again gave the right store, with no stray files.
- 5,872 flipped bits and cuts across the four files, with and without a journal. None showed a wrong
  reading. A full rescan mended each damaged or cut pages file, once `stamp` was removed if need be.
- Reading through a journal of 258 MB, and then finishing it.
- Stores and unfinished journals written by builds of 8236bf9, ff9d1f1 and 2e9f936, with invisible
  characters in their tubes' names.
- Every Unicode character in a tube's name, through `load`, `profile` and `thinnest`; 23 odd paths for
  a store; and surveys from a named pipe, `/dev/stdin` and `<(…)`.
- Eight pairs of surveys of 30 million readings: flat, noisy, pitted, full of gaps, and with mixed
  rows. A rescan took at most 1.7 times the time and memory of loading the same survey, and `thinnest`
  at most 0.5 s.

I didn't try a real power cut, a network disk, or a store that several users share.
