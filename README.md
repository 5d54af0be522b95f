# thickness

Refinery specialists measure the wall thickness at thousands of points along each tube of a heat
exchanger. `thickness` is a command that stores those readings, finds the tubes that have worn thin,
and lets you correct a reading or scan a tube again. Most readings are nearly alike, so it packs each
into a few bits. It still gives back the exact whole number that you entered, and a missing reading
never becomes zero.

## A first example

Build the program from the top of this project, and go to the folder that it's in.

```sh
stet build -o tmp/thickness
cd tmp
```

Readings arrive in a *survey*, which is a CSV file with a row for each one. A *position* counts the
points along a tube from 0, and a reading is a whole number or the word `missing`. Load this survey
into a new *store*, which is a folder, here called e101.

```console
$ cat > survey.csv <<END
tube,position,reading
T1,0,2110
T1,1,2113
T1,2,missing
T1,3,211
T2,0,2108
T2,1,1480
T3,0,2112
END
$ ./thickness load e101 survey.csv
loaded 7 readings into 3 tubes
```

Find the tubes that have a reading under 1500.

```console
$ ./thickness thinnest e101 --below 1500
tube  thinnest  position
T1    211       3
T2    1480      1
```

Suppose that T1's 211 was a slip for 2111. Once you correct it, only T2 is thin.

```console
$ ./thickness correct e101 T1 3 2111
T1 at 3: 211 -> 2111, overwrote bits (page 0)
$ ./thickness thinnest e101 --below 1500
tube  thinnest  position
T2    1480      1
$ ./thickness profile e101 T1
tube,position,reading
T1,0,2110
T1,1,2113
T1,2,missing
T1,3,2111
```

## The commands

| Command | What it does |
|-|-|
| `load STORE [FILE]` | Adds a survey's readings to the store. |
| `thinnest STORE [--below LIMIT]` | Lists each tube's lowest reading. |
| `correct STORE TUBE POSITION READING` | Changes one reading to a whole number, or to `missing`. |
| `rescan STORE [FILE] [--keep-measured] [--dry-run]` | Replaces readings with a survey's, as one change. |
| `profile STORE TUBE [--from N] [--to N]` | Prints a tube's readings as a survey. Both ends are included. |
| `tubes STORE` | Lists the tubes. |
| `pages STORE [TUBE]` | Shows how each page is packed. With no tube, it checks every page. |

With no FILE, a load or a rescan reads standard input.

### Loading

In a load, each tube's positions go up by one, from 0 or from where the stored tube ends.

A survey has to end with a line break, LF or CR LF. Otherwise it may be cut off, so it's refused and
nothing is stored. If a survey's file changes while it's read, a load, a rescan or a dry run exits
with 3 and stores nothing.

A load also refuses a tube's name that has an invisible character: U+00A0, U+00AD, U+1680, U+2000 to
U+200F, U+2028 to U+202F, U+205F to U+206F, U+3000 or U+FEFF. If a store already has a name with one
of those characters, that tube can still be listed, read and corrected, but a load or a rescan
refuses its rows, even from its own profile.

### Finding thin tubes

`thinnest` gives each tube's lowest reading and the first position that has it. The thinnest tube
comes first, and tubes that tie are in the order of `tubes`. With `--below`, it lists only the tubes
that have a reading less than LIMIT.

It passes over missing readings. A tube that has no others comes last, as `missing` at position 0,
but `--below` leaves it out and names it on standard error: `thickness: tube B has no measured
reading`.

### Correcting

A tube's readings are kept in *pages* of 512 bytes. A page has a base value, a difference of 0 to 64
bits for each reading, and a list of exceptions. Those are outliers, which don't fit that width, and
gaps of missing readings. `pages` shows all of these.

A correction overwrites the reading's bits if it can, and otherwise adds an exception. If the page
has no room for that, it's repacked, and if it still doesn't fit, it's split in two.

### Rescanning

In a rescan, each tube's positions go up, but may start anywhere and skip. It may lengthen a stored
tube, but can't leave a hole or add a tube. With `--keep-measured`, a missing row leaves the stored
reading as it is, and `--dry-run` only prints the report. A page that changes is repacked, and split
if it has to be.

```console
$ printf 'tube,position,reading\nT1,0,2110\nT1,2,2109\nT1,4,2111\n' | ./thickness rescan e101
tube  same  changed  filled  lost  added  mended
T1    1     0        1       0     1      0
rescanned 3 readings in 1 tube
```

The report counts each row once:

| Column | The row |
|-|-|
| `same` | leaves the stored reading as it was, even a missing or a kept one |
| `changed` | turns a number into another |
| `filled` | turns a missing reading into a number |
| `lost` | turns a number into a missing reading |
| `added` | is past the tube's old end |
| `mended` | is on a damaged page |

## When something goes wrong

The exit code is 1 if a request is refused, 2 for a wrong command line, and 3 if a file is damaged,
changes meanwhile, or can't be read or written. After a 3 or a kill, the change was made whole or
not at all, and it's safe to run the command again. The code is 101 if the output can't be written,
or 141 for a closed pipe, and the change has then still been made.

A page is damaged if it isn't the one that this store last wrote there, so one from an older copy or
from another store is too. A command that needs it prints no readings, exits with 3 and says what to
scan again. `pages` and `thinnest` give a line for each one that they need:

```text
thickness: page 1 of the store is damaged: tube T0, positions 896-1791
```

To mend a damaged page, rescan all of its positions. A rescan exits with 3 and names those positions
if it has only some of them, would keep one of their readings, or would lengthen the tube from that
page without mending it.

If a store's folder is moved while a command runs, the command stays with it, and leaves alone any
store that takes its place.

## A store's files

The file `pages` holds the readings. The `catalog` says which pages belong to each tube, and has a
64-bit *digest* of each page, by which a wrong one is noticed. The `stamp` marks the store's latest
change, so that a file from another copy is noticed too. The `journal` holds a change until it has
reached the other three.

## Limits

- Overlapping readers can keep a change waiting.
- Back up the whole folder while it's idle, without hard links. Restore into an empty folder, or a
  leftover journal may be applied.
- A damaged catalog or journal can stop every command, and then only a backup helps.
- With `stamp` removed, a load may succeed without mentioning a pages file that's cut short.
- Pages never merge, so a rescanned store can be several times a fresh load's size.
- A rescan's survey that's cut between rows is taken as whole, and an empty cell erases a reading
  unless `--keep-measured` is given. A load takes such a survey as whole too, so check the count
  that's printed.
- Don't copy or move single files into a store that's in use. A change checks for that just before it
  commits, but not while it's writing.
- A store from before digests is protected only from its next change on, which takes its pages as it
  finds them. A wrong page that's there by then isn't noticed. Nor is an older page that's restored
  along with its catalog and both copies of its stamp, since that's just an older store.
- A change to a survey's file is noticed by its size or modification time. So one that keeps both is
  missed, as it may be within a tick of the disk's clock (a few milliseconds, or 2 s on FAT), and so
  is one that comes after the reading is done. `< survey.csv` is checked too, unless it was partly
  read already or is also open for writing (`<>`). A pipe isn't checked.
- Names that only look alike, such as a Cyrillic А and a Latin A, are different tubes.

## Speed

On one core, 50 million readings that vary by 4 bits load in about 20 s, and take 30 MB on disk. A
correction or a profile in that store takes about 10 ms, plus the disk's syncs.

The rest of these figures are for 5,000 tubes with 6,000 readings each.

- A load takes 13 s and 80 MB of memory.
- A rescan of one tube takes 10 ms. One of all the tubes takes 7 s and 115 MB, or 25 s and 140 MB if
  every page splits. Readings that a rescan adds are unpacked a tube at a time, so adding 30 million
  to a single tube takes about 430 MB.
- A correction saves the whole catalog, so it takes longer the more pages there are. It takes about
  12 ms if the readings vary by 4 bits, 30 ms by 24 bits, and 75 ms by all 64. The change that first
  gives an older store its digests reads every page, which adds 10 ms, or 0.3 s at 64 bits.
- `thinnest` reads every page. That takes about 0.2 s, or 0.7 s if the readings vary by all 64 bits,
  when the system has the file cached.

## What's proved and what's only tested

`stet prove` checks the program's claims for every possible input. `stet test --scripts` runs its
tests, which try only some inputs. In short, it's proved that packing, loading, correcting and
rescanning keep each reading exact, and that the list of thin tubes is right. Reading CSV, printing,
and surviving a kill or a power cut are only tested.

**Proved of pages,** for any readings:
- Packing readings into pages keeps each one exactly and in order, and a missing one stays missing.
- Correcting a page changes that reading and no other, whether it's done in place, by a repack or
  by a split.
- A correction, or a rescan's repack, splits a page just when no base and width would hold it in 512
  bytes.
- Every page that's stored fits in 512 bytes, including each part of a split.
- A page's bytes read back as the same page. They're as many as it counts, and the rest are zeros.
- When a page is packed, repacked or split, no other base or width would write its readings in
  fewer bytes.
- Packing, correcting and encoding a page never panic, and nor does decoding any 512 bytes.

**Proved of tubes,** in the change that a load, a correction or a rescan commits:
- A correction replaces the reading at its position, and the rest of the tube stays as it was, in
  order, even after a split.
- A load adds its readings to the end of each of its tubes, in order, after those that were there.
- After a rescan, each position with a row holds that row's reading, or the stored one if the row is
  missing and `--keep-measured` is given. Every other reading is as it was, at its own position, and
  the tube grows by just the rows past its end. This holds even if some of its pages are damaged, and
  no row is left on a damaged page.
- Packing a large survey in batches, as it's read, loses and changes none of its rows.
- No change to one tube alters another's readings, or which pages hold them.
- Afterward the catalog lists each page once, and every new page is among those written.
- The catalog gets the digest of each page that's written, and keeps every other page's.
- No tube is loaded under a name with a character from the program's list of invisible ones. That
  this list is the one above is only tested.

**Proved of requests,** once the store is open:
- If the catalog has digests, the engine is handed a stored page just when it has the digest that's
  listed for it.
- The pages that a profile fetches cover its range, each with the readings of its own positions.
- A profile or a correction of positions that exist is accepted, and so is a load that starts at its
  tubes' ends, unless a page that it needs is damaged or can't be read.
- A page is taken for damaged only if the pages file lacks it, its digest is wrong, or it doesn't
  decode to as many readings as the catalog lists, which has to be at least one. Otherwise reading it
  fails only if reading the file does.
- A rescan passes the check of its tubes just when they're all stored and none would have a hole.
  That it then goes through is only tested.

**Proved of the list of thinnest tubes,** for whatever the pages hold:
- A line's reading is the one that its tube has at that position. The tube has none lower, and none
  as low before it. A line says `missing` only if all of the tube's readings are.
- Every tube has one line. With a limit, just those that have a reading under it do.
- With a limit, the tubes that are named as unmeasured are just those whose readings are all missing.
  Without one, none is.
- The thinnest come first and the `missing` last, and ties are in the catalog's order.
- There's no list if any page is damaged. Once the store is open, nothing stops it but that, or a
  page that can't be read.
- Making it changes no file.

**Proved of files:**
- No command changes a file's contents except by a commit or a recovery. A command commits at most
  once, after it has taken the exclusive lock, finished any earlier change and read the catalog.
- A command opens one folder as its store, and locks, reads and commits to that one.
- A dry run makes no commit and no recovery, and no rescan makes a folder.
- Opening a store never passes over a change that a kill left in the journal. It finishes that
  change, reads the store as if it were finished, or fails.
- The journal is saved before any page is written. It's removed only after all of its pages are
  written and synced, and its catalog and its stamp are saved.
- Nothing is written to the pages file but the journal's pages, each where it's later read from, and
  the stamp after the last page.

**Where the proofs stop:**
- That another page has another digest isn't proved. It's a CRC-64, which one page in 2^64 would
  match by chance, and which doesn't stop forgery.
- The proofs suppose that nobody replaces the files in a store's folder while a command runs.
- If a tube has a damaged page, nothing is proved of its own readings in a load, a correction or a
  profile. Other tubes are still proved to be left alone.
- The proofs about tubes end at the change in memory. Those about files cover which writes are made
  and in what order, but not that the pages are written to the right file. That the next command
  finds the change is only tested.
- The proofs begin with the rows and options that the engine is given, and end before printing.
- Only the work on a page is proved never to panic, and not a whole command.

**Checked as it runs:**
- Each page, the catalog and the journal have to match their checksums when they're read, and a page
  has to have the digest and the number of readings that the catalog says.
- The catalog has to list each page of the file once.
- When a store is opened, its files have to agree on its stamp, which marks its latest change. The
  stamp is checked against the catalog and its digests, and its file is read again just before a
  commit. NOTES.md says when there's no stamp to go by.
- No page is cut off the file unless the change that's being applied writes it again.
- Before a page is written, its bytes are still read back, though that's proved.

**Only tested:**
- Reading CSV and the command line, and handing every row and option to the engine, such as
  `--keep-measured` and `--below`.
- Printing, which includes trimming a profile to its range, and the warnings of unmeasured tubes and
  their order.
- That a report of damage has each page's tube and positions, and leaves out none that `pages` or
  `thinnest` needs.
- That a page from an older copy or another store is reported, and that a rescan mends it.
- That a store from before digests gets the right ones.
- That a change leaves alone a store that's moved into its place, before any of its file operations
  once it has opened its own.
- That a survey which changes while it's read stores nothing.
- That no change reorders the tubes in the catalog, and that `tubes` lists them in that order.
- That a survey that's cut off at any byte stores nothing, or just its first rows.
- That a stored tube with an invisible character in its name can still be read and corrected.
- A rescan's counts, which damaged pages stop it, and that a dry run reports the same.
- That a rescan leaves an unchanged page's bytes alone, fills each page of a split, and packs added
  readings as a load does.
- That the catalog, the journal and the stamp read back as they were saved, and that a checksum
  notices a flipped bit.
- That if one whole file is removed between commands, or swapped for an older one or another
  store's, that's reported or does no harm.
- That a load, a correction or a rescan is all or nothing, with a simulated kill, power cut or disk
  fault at each file operation. This assumes that the disk keeps what it has synced, and that a torn
  write harms no bytes outside it.
- That the lock is held to the end, so that commands which run at once act as if they took turns.

## Finding your way in the source

These files are in src/. The longer proofs are in src/proofs/.

| To see | Read |
|-|-|
| the commands, and what they print | main.stet, report.stet |
| how a survey is read | survey.stet, survey_reader.stet, survey_file.stet |
| how a store's folder is opened | home.stet |
| the engine's requests | store.stet, store_rescan.stet, store_thinnest.stet |
| how a page is read, or found damaged | store_pages.stet, damage.stet |
| how readings are packed, and a page's bytes | paging.stet, page.stet, layout.stet, page_image.stet |
| how a change is put together | draft.stet, change.stet |
| how it's committed or recovered | journal.stet, sealed_file.stet |
| how the files are read and checked against each other | view.stet, view_checks.stet |
| what older stores need | view_older_stores.stet |
| the terms in which claims speak of whole tubes | snapshot.stet |

A module's own tests are beside it. The other tests have a file for each subject. Those in
src/tests/commands/ run whole commands, with the helpers in src/main.tests, and those in
src/tests/store/ call the engine, with the helpers in src/store.tests. The scripts in test/ run the
built program.
