# Reviews

## 2027-01-07, at e5901b6

I ran the built program on edited copies of example/. I tried the edges and ties of retests, odd
times, amounts and percentages, cycles, reversed and repeated rows, files cut short, links, line
endings, odd headings, 18 pairs of names, and every pattern of ditto marks in three rows of two or
three spare columns. Sites of 150,000 steps took under 10 s, even with 3,000 versions of a rule or
155,000 faults. I found no panic, and no wrong answer from records that were read correctly.

### Bugs, worst first

Each starts from example/, with `check FOLDER TAB-101`. In each, the program printed
"TAB-101: no faults", gave no warning, and exited with 0.

**1. Ditto marks can still hide a row, such as a rejection.** Give approvals.csv three more columns,
`by,lab,note`, leave them blank in the old rows, and add:

    MAG-2,approved,2026-12-01T00:00:00Z,bo,",pale
    API-7,rejected,2026-12-02T00:00:00Z,",","

The file should be refused, since NOTES.md refuses a quoted cell whose commas would make its lines
into rows, and by rule 6 no batch passes on a record that can't be read. With the word `same` for
each mark, TAB-101 is held for not-approved, as its API-7 was rejected. A row of draws.csv is lost
in the same way. Of the 512 patterns in three rows and three columns, 8 lost the rejection.

One column of notes is enough, if the second stray quote comes after a comma in its note. Here a
whole, sound row is lost:

    MAG-2,approved,2026-12-01T00:00:00Z,"
    API-7,rejected,2026-12-02T00:00:00Z,wet
    MAG-2,approved,2026-12-03T00:00:00Z,drum, 12"

**2. A no-break space beside the heading new_expires_at loses every retest's expiry.** Add that
column to approvals.csv with U+00A0 after its heading, as pasting from a web page or a mail can leave.
Leave it blank in the old rows, and add:

    API-7,approved,2026-12-01T00:00:00Z,2027-01-01T00:00:00Z

TAB-101 should be held for expired-material, since API-7 was drawn on 2 January (rule 2), or else the
file should be refused. It is held if the space is an ordinary one. README.md warns of a misspelled
heading, but this one is spelled right and looks right, and NOTES.md says that cells are trimmed. The
same space is trimmed from a cell below the header, and stops the run on a heading that's required.
U+00A0 before the heading, and U+3000 or U+200B after it, lose the column too.

**3. Someone can verify their own step by typing another apostrophe.** In steps.csv, let `O'Neil`
perform S1 and `O´Neil` verify it. That's U+00B4, a common way to type an apostrophe on German and
Nordic keyboards. Add to qualifications.csv:

    O'Neil,granulate,qualified,2026-01-01T00:00:00Z,2028-01-01T00:00:00Z
    O´Neil,granulate,qualified,2026-01-01T00:00:00Z,2028-01-01T00:00:00Z

TAB-101 should be held for self-verified, as it is with `O’Neil`. NOTES.md says that names match
whatever their kind of apostrophe or hyphen, and this mark is on no letter. It also passes with a
backtick, U+02BB, U+201B or U+2032 for the apostrophe, and with U+2212 or U+FE58 for a hyphen. It
takes a qualification under each spelling. With just one, the other is wrongly not-qualified.

### For the owner to decide

These follow README.md and NOTES.md, so they aren't bugs. But in each, TAB-101 shows "no faults".
I haven't seen the first three put to the owner before.

- **A mistyped year lifts a rejection.** TAB-101 is rejected on 2027-01-05, and its approval of the
  day before is typed as 2072-01-04. README.md warns only of signatures that are dated in the future.
- **Recipe files named Recipes.csv and Ingredients.csv aren't read,** where file names keep their
  case, so a wrong yield passes. Only the missing "; recipes checked" shows it.
- **One machine under two names has two histories.** With `press-1,no,no` added to equipment.csv, a
  step that uses `press-1` is held to none of PRESS-1's calibrations or cleanings.
- **A sooner expiry is lost if its retest's year is mistyped,** as in
  `API-7,approved,2025-12-01T00:00:00Z,2027-01-01T00:00:00Z`. This is NOTES.md's open question. I'd
  refuse such a row, since it can never count. A misspelled heading loses the expiry too.
- **A file that's cut short isn't noticed,** if the cut comes after a row, or just before a retest's
  new expiry at the end of one.
- **A row that shortens a qualification is lost to a typo,** such as `anne` for `ann` or `granulat`
  for `granulate`. And `Ann Lee` may verify the work of `AnnLee` or `Lee, Ann`, if each is qualified.
- **Bad news after the use holds nothing:** API-7 and GRAN-1 rejected on 5 January, PRESS-1 failing
  its calibration at the moment that S2 ends, or TAB-101 itself quarantined or expired.
- **A second signature that's dated seven months from now passes,** and without recipes so does a
  yield of ten times what was drawn.

One rule refuses sound files. A properly quoted note of two lines stops the run if its last line has
as many commas as there are columns before it. `"checked⏎by ann, bo, cy"` does so in uses.csv.

## 2027-01-07, a second review, at 68ce8ce

The code is as it was, so the three bugs above are still open. I looked where that review didn't:

- Each fault's explanation, and `trace`, which the slow model leaves out. I compared them with a
  model of my own on 4,800 random sites, with shuffled rows and columns and mixed time zones. They
  agreed, and 14,000 damaged copies of those sites gave no panic.
- Records that are replaced during a run, folders that are links or have odd names, named pipes,
  odd arguments, and a closed output.
- Byte-order marks, other encodings, ditto marks under each kind of line ending, direction marks,
  the first and last years that there are, and a retest between two of its lot's steps.
- A million steps (3.5 s, 930 MB), 16,384 columns, year-long steps, and long chains of faulty lots.

### Bugs

**1. If the records are replaced during a run, a batch that both versions hold can pass.** Copy
example/ to old/ and new/. The new one stands for a later export, which has a cleaning that was
entered late, and one more draw. The 0 mg draws only make the run long enough to catch.

    sed -i '/^PRESS-1,2027-01-02T16/d' old/cleanings.csv
    echo S2,MAG-2,500000,2027-01-03T09:00:00Z >> new/draws.csv
    for v in old new; do yes S1,API-7,0,2027-01-02T08:10:00Z | head -2000000 >> $v/draws.csv; done
    ln -s old site
    tmp/main check site TAB-101 & sleep 0.1; ln -sfn new site; wait

TAB-101 should be held, for not-cleaned as in old/ or for overdrawn as in new/, or else the run
should be refused. In five runs of five, the program printed "TAB-101: no faults", gave no warning,
and exited with 0. That's true of no records that the site ever had. Renaming new files over the old
ones does the same. It takes bad luck: on a site of 150,000 steps, the change had to come within
about a tenth of a second. But README.md doesn't say that the folder has to be left alone.

### For the owner to decide

In each of these, the program follows README.md and exits with 0.

- **One more step on a lot undoes a retest that shortened its expiry, with no typo anywhere.** Add
  `GRAN-1,approved,2027-01-02T18:00:00Z,2027-01-03T00:00:00Z`, and TAB-101 is held for
  expired-material. Now give GRAN-1 another sound step from 19:00 to 20:00, such as a sieving, and
  a plain approval at 21:00. GRAN-1 goes back to its expiry in lots.csv, and TAB-101 has "no faults".
  So NOTES.md's open question isn't only about mistyped years, and refusing such a retest, as the
  review above suggests, would refuse true records. I'd let it shorten the expiry, and never extend it.
- **Bad news is lost if it's dated last year,** an easy slip in January. Both
  `API-7,rejected,2026-01-01T09:00:00Z` and `ann,granulate,withdrawn,2026-01-01T09:00:00Z,` hold
  nothing, though one is dated before the lot arrived and the other before any grant. Likewise, a
  rejection of TAB-101 that's dated a year before it was made is lifted by its approval.
- **A verifier may qualify after the step.** Someone who first qualifies on 6 January can sign that
  day for S2, which ran on the 3rd. The spec says this only of approvals and calibrations, but it's
  close to NOTES.md's rule 1.
- **equipment.csv has no dates.** Changing needs_cleaning to `no` today clears every past fault in
  that machine's cleaning, though steps are to be judged as things stood then.
- **An export that has only its headers passes,** with "0 faults, affecting 0 of 0 finished batches".

These pass no bad batch.

- **README.md names the cost of long chains, but it can be minutes or gigabytes.** The chain of
  100,000 mixtures in test/large.py takes 0.3 s when sound, and 4 minutes if its verifier's
  qualification has lapsed. On its chain of 20,000 reworks, `check` of just the last batch prints
  1.5 GB and takes 3.8 GB of memory, since each fault names all its batches.
- **A self-verified step is never also not-verified,** even if the signature has no time or came
  before the step ended. The claims and the model mean it so, but README.md has no such exception,
  in its table or where it says that each kind of fault is proved to be flagged.
- **A direction mark in a person's name stops the run** as a "control character". U+200E and U+200F
  often come with pasted names, and NOTES.md says that invisible characters don't matter.
