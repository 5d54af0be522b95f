# thickness

A storage engine for wall thickness readings along heat exchanger tubes, and a command that drives
it. Each tube is an array of whole numbers, any of which may be missing, kept in 512-byte pages. A
page has a base, a difference of 0 to 64 bits for each reading, and a list of exceptions: outliers,
and gaps of missing readings.

## Running it

`stet build -o tmp/thickness` builds it. With that on your PATH:

```console
$ printf 'tube,position,reading\nT1,0,2110\nT1,1,2113\nT1,2,missing\nT1,3,2111\n' > survey.csv
$ thickness load e101 survey.csv
loaded 4 readings into 1 tube
$ thickness correct e101 T1 1 2112
T1 at 1: 2113 -> 2112, overwrote bits (page 0)
$ thickness correct e101 T1 3 940
T1 at 3: 2111 -> 940, added an exception (page 0)
$ thickness profile e101 T1 --from 1
tube,position,reading
T1,1,2112
T1,2,missing
T1,3,940
$ thickness pages e101
tube  positions  page  base  width  outliers  gaps  missing  bytes
T1    0-3        0     2110  2      1         1     1        32/512
```

| Command | What it does |
|-|-|
| `load STORE [FILE]` | Adds the readings in a CSV file, or in standard input, to the folder STORE. Each tube's positions go up by one, from 0 or from where the stored tube ends. |
| `correct STORE TUBE POSITION READING` | Changes one reading to a whole number, or to `missing`. |
| `profile STORE TUBE [--from N] [--to N]` | Prints a tube's readings, as CSV that `load` reads. Both ends are included. |
| `pages STORE [TUBE]` | Shows each page's packing. With no tube, it reads and checks every page. |
| `tubes STORE` | Lists the tubes. |

A survey has to end with a line break, LF or CR LF. Otherwise it may be cut off, so it's refused and
nothing is stored. A survey that's cut exactly between two rows loads as a shorter one, so check the
count that's printed.

A load also refuses a tube's name that has an invisible character: U+00A0, U+00AD, U+1680, U+2000 to
U+200F, U+2028 to U+202F, U+205F to U+206F, U+3000 or U+FEFF. Other look-alikes, such as a Cyrillic А
and a Latin A, are different tubes. If a store already has a name with one of those characters, that
tube can still be listed, read and corrected, but a load refuses its rows, even from its own profile.

A correction overwrites the reading's bits if it can, and otherwise adds an exception. If the page
has no room for that, it's repacked, and if it still doesn't fit, it's split in two.

The exit code is 1 if a request is refused, 2 for a wrong command line, and 3 if a file is damaged
or can't be read or written. After a 3 or a kill, the change was made whole or not at all, and it's
safe to run the command again. It's 101 if the output can't be written, or 141 for a closed pipe,
and a load or a correction has then still been made.

On one core, 50 million readings that vary by 4 bits load in about 20 s, and take 30 MB. A
correction or a profile in that store takes about 10 ms, plus the disk's syncs.

src/page_image.stet describes a page's bytes, src/journal.stet the files, and src/store.stet is the
engine's interface. src/draft.stet puts a change together. The claims about whole tubes are worded
with src/snapshot.stet, which says what readings a catalog and its pages stand for.

## How sure it is

**Proved of pages,** for any readings:
- Packing readings into pages keeps each one exactly and in order, and a missing one stays missing.
- Correcting a page changes that reading and no other, whether it's done in place, by a repack or
  by a split.
- A correction splits its page just when no base and width would hold it in 512 bytes.
- Every page that a load or a correction makes fits in 512 bytes, including both halves of a split.
- A page's bytes read back as the same page. They're as many as it counts, and the rest are zeros.
- When a page is packed, repacked or split, no other base or width would write its readings in
  fewer bytes.
- Packing, correcting and encoding a page never panic, and nor does decoding any 512 bytes.

**Proved of tubes,** in the change that a load or a correction commits:
- A correction replaces the reading at its position, and the rest of the tube stays as it was, in
  order, even after a split.
- A load adds its readings to the end of each of its tubes, in order, after those that were there.
  Packing a survey in batches loses none of them.
- Neither changes another tube's pages, or its place in the catalog.
- Afterward the catalog lists each page once, and every new page is among those written.
- No tube is loaded under a name with a character from the program's list of invisible ones. That
  this list is the one above is only tested.

Also, the pages that a profile fetches cover its range, each with the readings of its own positions.
And once the store is open, a position that exists or a load that starts at its tubes' ends is
accepted, unless a page that it needs can't be read, doesn't decode or has the wrong count.

**Proved of files:**
- No command changes a file's contents except by a commit or a recovery. A command commits at most
  once, after it has taken the exclusive lock, finished any earlier change and read the catalog.
- A journal that's there is never passed over. A command fails unless it applies that change, or
  takes those pages and any new catalog from the journal.
- The journal is saved before any page is written. It's removed only after all of its pages are
  written and synced, and its catalog and its stamp are saved.
- Nothing is written to the pages file but the journal's pages, each where it's later read from, and
  the stamp after the last page.

**Where the proofs stop:**
- What's said of a tube's own readings supposes that none of its pages is damaged. That other tubes
  are left alone doesn't.
- The proofs about tubes end at the change in memory, and those about files at the calls that are
  made, without saying which file an open one is. That the files then hold that change for the next
  command is only tested.
- They begin once a row or a command line is parsed, and end before anything is printed.
- Only the work on a page is proved never to panic, and not a whole command.

**Checked as it runs:**
- Each page, the catalog and the journal have to match their checksums when they're read, and a page
  has to have as many readings as the catalog says.
- The catalog has to list each page of the file once.
- The files have to agree on the store's stamp, which is a checksum of its history and its catalog.
  NOTES.md says when there's no stamp to go by.
- No page is cut off the file unless the change that's being applied writes it again.
- Before a page is written, its bytes are still read back, though that's proved.

**Only tested:**
- Reading CSV and the command line, and printing, which includes trimming a profile to its range.
- That a survey that's cut off at any byte stores nothing, or just its first rows.
- That a stored tube with an invisible character in its name can still be read and corrected.
- That the catalog, the journal and the stamp read back as they were saved, and that a checksum
  notices a flipped bit.
- That any one file that's older, another store's or gone is reported, or does no harm.
- That a load or a correction is all or nothing, with a simulated kill, power cut or disk fault at
  each file operation. This assumes that the disk keeps what it has synced, and that a torn write
  harms no bytes outside it.
- That the lock is held to the end, so that commands which run at once act as if they took turns.
