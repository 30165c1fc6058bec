# Reviews

## 2027-01-07, at e5901b6

I ran the built program on edited copies of example/. I tried the edges and ties of retests, odd
times, amounts and percentages, cycles, reversed and repeated rows, files cut short, links, line
endings, odd headings, 18 pairs of names, and every pattern of ditto marks in three rows of two or
three spare columns. Sites of 150,000 steps took under 10 s, even with 3,000 versions of a rule or
155,000 faults. I found no panic, and no wrong answer from records that were read correctly.

### Bugs, worst first

Each starts from example/, with `check FOLDER TAB-101`. In each, the program printed
"TAB-101: no faults", gave no warning, and exited with 0.

**1. Ditto marks can still hide a row, such as a rejection.** Give approvals.csv three more columns,
`by,lab,note`, leave them blank in the old rows, and add:

    MAG-2,approved,2026-12-01T00:00:00Z,bo,",pale
    API-7,rejected,2026-12-02T00:00:00Z,",","

The file should be refused, since NOTES.md refuses a quoted cell whose commas would make its lines
into rows, and by rule 6 no batch passes on a record that can't be read. With the word `same` for
each mark, TAB-101 is held for not-approved, as its API-7 was rejected. A row of draws.csv is lost
in the same way. Of the 512 patterns in three rows and three columns, 8 lost the rejection.

One column of notes is enough, if the second stray quote comes after a comma in its note. Here a
whole, sound row is lost:

    MAG-2,approved,2026-12-01T00:00:00Z,"
    API-7,rejected,2026-12-02T00:00:00Z,wet
    MAG-2,approved,2026-12-03T00:00:00Z,drum, 12"

**2. A no-break space beside the heading new_expires_at loses every retest's expiry.** Add that
column to approvals.csv with U+00A0 after its heading, as pasting from a web page or a mail can leave.
Leave it blank in the old rows, and add:

    API-7,approved,2026-12-01T00:00:00Z,2027-01-01T00:00:00Z

TAB-101 should be held for expired-material, since API-7 was drawn on 2 January (rule 2), or else the
file should be refused. It is held if the space is an ordinary one. README.md warns of a misspelled
heading, but this one is spelled right and looks right, and NOTES.md says that cells are trimmed. The
same space is trimmed from a cell below the header, and stops the run on a heading that's required.
U+00A0 before the heading, and U+3000 or U+200B after it, lose the column too.

**3. Someone can verify their own step by typing another apostrophe.** In steps.csv, let `O'Neil`
perform S1 and `O´Neil` verify it. That's U+00B4, a common way to type an apostrophe on German and
Nordic keyboards. Add to qualifications.csv:

    O'Neil,granulate,qualified,2026-01-01T00:00:00Z,2028-01-01T00:00:00Z
    O´Neil,granulate,qualified,2026-01-01T00:00:00Z,2028-01-01T00:00:00Z

TAB-101 should be held for self-verified, as it is with `O’Neil`. NOTES.md says that names match
whatever their kind of apostrophe or hyphen, and this mark is on no letter. It also passes with a
backtick, U+02BB, U+201B or U+2032 for the apostrophe, and with U+2212 or U+FE58 for a hyphen. It
takes a qualification under each spelling. With just one, the other is wrongly not-qualified.

### For the owner to decide

These follow README.md and NOTES.md, so they aren't bugs. But in each, TAB-101 shows "no faults".
I haven't seen the first three put to the owner before.

- **A mistyped year lifts a rejection.** TAB-101 is rejected on 2027-01-05, and its approval of the
  day before is typed as 2072-01-04. README.md warns only of signatures that are dated in the future.
- **Recipe files named Recipes.csv and Ingredients.csv aren't read,** where file names keep their
  case, so a wrong yield passes. Only the missing "; recipes checked" shows it.
- **One machine under two names has two histories.** With `press-1,no,no` added to equipment.csv, a
  step that uses `press-1` is held to none of PRESS-1's calibrations or cleanings.
- **A sooner expiry is lost if its retest's year is mistyped,** as in
  `API-7,approved,2025-12-01T00:00:00Z,2027-01-01T00:00:00Z`. This is NOTES.md's open question. I'd
  refuse such a row, since it can never count. A misspelled heading loses the expiry too.
- **A file that's cut short isn't noticed,** if the cut comes after a row, or just before a retest's
  new expiry at the end of one.
- **A row that shortens a qualification is lost to a typo,** such as `anne` for `ann` or `granulat`
  for `granulate`. And `Ann Lee` may verify the work of `AnnLee` or `Lee, Ann`, if each is qualified.
- **Bad news after the use holds nothing:** API-7 and GRAN-1 rejected on 5 January, PRESS-1 failing
  its calibration at the moment that S2 ends, or TAB-101 itself quarantined or expired.
- **A second signature that's dated seven months from now passes,** and without recipes so does a
  yield of ten times what was drawn.

One rule refuses sound files. A properly quoted note of two lines stops the run if its last line has
as many commas as there are columns before it. `"checked⏎by ann, bo, cy"` does so in uses.csv.
