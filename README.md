# thickness

A storage engine for wall thickness readings along heat exchanger tubes, and a command that drives
it. Each tube is an array of whole numbers, any of which may be missing, kept in 512-byte pages. A
page has a base, a difference of 0 to 64 bits for each reading, and a list of exceptions: outliers,
and gaps of missing readings.

## Running it

`stet build -o tmp/thickness` builds it. With that on your PATH:

```console
$ printf 'tube,position,reading\nT1,0,2110\nT1,1,2113\nT1,2,missing\nT1,3,2111\n' > survey.csv
$ thickness load e101 survey.csv
loaded 4 readings into 1 tube
$ thickness correct e101 T1 1 2112
T1 at 1: 2113 -> 2112, overwrote bits (page 0)
$ thickness correct e101 T1 3 940
T1 at 3: 2111 -> 940, added an exception (page 0)
$ thickness profile e101 T1 --from 1
tube,position,reading
T1,1,2112
T1,2,missing
T1,3,940
$ thickness pages e101
tube  positions  page  base  width  outliers  gaps  missing  bytes
T1    0-3        0     2110  2      1         1     1        32/512
```

| Command | What it does |
|-|-|
| `load STORE [FILE]` | Adds the readings in a CSV file, or in standard input, to the folder STORE. Each tube's positions go up by one, from 0 or from where the stored tube ends. |
| `correct STORE TUBE POSITION READING` | Changes one reading to a whole number, or to `missing`. |
| `profile STORE TUBE [--from N] [--to N]` | Prints a tube's readings, as CSV that `load` reads. Both ends are included. |
| `pages STORE [TUBE]` | Shows each page's packing. With no tube, it reads and checks every page. |
| `tubes STORE` | Lists the tubes. |

A correction overwrites the reading's bits if it can, and otherwise adds an exception. If the page
has no room for that, it's repacked, and if it still doesn't fit, it's split in two.

The exit code is 1 if a request is refused, 2 for a wrong command line, and 3 if a file is damaged
or can't be read or written. After a 3 or a kill, the change was made whole or not at all, and it's
safe to run the command again.

On one core, 50 million readings that vary by 4 bits load in about 15 s, and take 30 MB. A
correction or a profile in that store takes a few milliseconds, plus the disk's syncs.

src/page_image.stet describes a page's bytes, src/journal.stet the files, and src/store.stet is the
engine's interface.

## How sure it is

**Proved,** of every call that returns:
- Packing readings into pages keeps each one exactly and in order, and a missing one stays missing.
- Correcting a page changes that reading and no other, whether it's done in place, by a repack or
  by a split.
- When a page is packed, repacked or split, no other base or width would hold its differences and
  outliers in fewer bytes.
- No command changes a file's contents except by a commit or a recovery. Both save the journal
  before they write a page, and remove it only after the pages are synced.

**Checked as it runs:**
- Before a page is written, it has to fit, and its bytes have to read back as the same page.
- Each page, the catalog and the journal have to match their checksums when they're read.

**Only tested:**
- Reading CSV, printing, and finding the page that has a position.
- That both halves of a split fit, and that a page's bytes are as many as it counts.
- That a load or a correction is all or nothing, with a simulated kill, power cut or disk fault at
  each file operation. This assumes that the disk keeps what it has synced, and that a torn write
  harms no bytes outside it.
- That commands which run at once act as if they took turns.
