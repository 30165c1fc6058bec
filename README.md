# batchcheck

batchcheck is a command for the reviewer who has to check a batch of medicine's records before it
leaves the factory. It reads a folder of CSV files, and follows each finished batch back through its
mixtures to its raw materials. It tests every step against the site's rules as things stood then,
and every lot that was made against its recipe, if the site has recipes. It then lists each fault,
such as an expired material or a missing signature, with all the finished batches that inherit it.

## Checking a batch

Run these commands from the top of this project. The first builds the program.

    stet build -o tmp/batchcheck

The folder example/ has the records of a small site. To check a batch, name the folder and the batch.

    $ tmp/batchcheck check example TAB-102
    1. expired-material in GRAN-2, step S3, at 2027-01-04T08:20:00Z
       STARCH-3 expired at 2027-01-04T00:00:00Z
       inherited by TAB-102, TAB-103

    2. not-verified in TAB-102, step S4, at 2027-01-05T11:00:00Z
       the second signature is missing
       inherited by TAB-102

    TAB-102: HOLD for faults 1, 2
    2 faults, affecting 1 of 1 finished batch

TAB-102 has to be held. Its granules, GRAN-2, were made with expired starch, and nobody verified the
step that pressed it. A batch whose records are in order looks like this.

    $ tmp/batchcheck check example TAB-101
    TAB-101: no faults
    0 faults, affecting 0 of 1 finished batch

You can name several batches, or name none to see every fault and a verdict for each finished batch.
To see the steps, equipment and lots that went into a batch or any other lot, use `trace`.

    $ tmp/batchcheck trace example GRAN-2
    GRAN-2: granules, 59,000,000 mg, intermediate
      step S3: granulate, 2027-01-04T08:00:00Z to 2027-01-04T12:00:00Z
        used BALANCE-1
        used MIXER-1
        drew 50,000,000 mg of API-7
        drew 9,500,000 mg of STARCH-3
    API-7: paracetamol, 100,000,000 mg, received 2026-11-02T09:00:00Z
    STARCH-3: maize starch, 20,000,000 mg, received 2026-01-12T09:00:00Z

`check` exits with 0 if it lists no faults, and 1 if it lists any. Both commands exit with 2 if the
records or the arguments are refused, and 3 if the output couldn't be written.

## The faults

A lot is a quantity of one material, which is raw, an intermediate mixture or a finished batch. A
step is one piece of work toward making a lot, and a draw is an amount that a step took from a lot.

| Fault | Meaning |
|-|-|
| expired-material | A lot was drawn at or after the expiry that it had then, from lots.csv or a retest. |
| not-approved | A lot, raw or made, was drawn when its latest status wasn't `approved`. An approval counts for nothing if it's dated before the lot was received, or before its last step ended. |
| overdrawn | With this draw, the total taken from a lot is more than its amount. |
| not-received, not-ready | A lot was drawn before it arrived, or before its last step ended. |
| not-calibrated | At some time in the step, the equipment's latest calibration was missing, failed or lapsed. |
| not-cleaned | The equipment hadn't been cleaned, or another lot was in it between its cleaning and the step's end. |
| cleaning-expired | The step started more than clean_hold_hours after the cleaning. |
| unsigned | Nobody signed as the performer. |
| not-verified | The second signature is missing, has no time, or was given before the step ended. |
| self-verified | The same person performed and verified the step. |
| verified-late | A lot was drawn before one of its steps got the second signature that it needed. |
| not-qualified | The performer wasn't qualified for the operation throughout the step, or the verifier wasn't on signing. |
| no-rule | No rule for the operation was in force. |
| no-equipment | The rule calls for equipment, and none is recorded. |
| draw-outside-step | A draw is dated before its step started, or after it ended. |
| no-steps, no-ingredients, circular | A made lot has no steps, has no draws or only draws of 0 mg, or is among its own ingredients. |
| no-recipe | There are recipes, but none for a made lot's material was in force when it was started. |
| wrong-amount | A listed ingredient's share is out of range, even if it was never drawn. |
| wrong-yield | The yield is out of range. |
| wrong-ingredient | A draw, even of 0 mg, is of a material that the recipe doesn't list. |
| batch-rejected | A finished batch was rejected, and no approval that counts is dated later. A later quarantine doesn't lift that. Quarantine alone, or no status, is no fault. |

## The records

The folder has these ten CSV files, in UTF-8, each with a header. Rows and columns may be in any
order, and other columns are ignored. Times have a zone, as in `2027-01-04T09:00:00+01:00`, and are
printed in UTC. Amounts are whole milligrams.

| File | Columns | |
|-|-|-|
| lots.csv | lot, material, kind, amount_mg, received_at, expires_at | kind is `raw`, `intermediate` or `finished`. Only a raw lot has received_at. A made lot's amount is its yield. |
| steps.csv | step, lot, operation, started_at, ended_at, performed_by, verified_by, verified_at | lot is the one being made, which may take several steps. The last three may be blank. |
| draws.csv | step, lot, amount_mg, drawn_at | What a step took from a lot. |
| approvals.csv | lot, status, at | status is `approved`, `quarantined` or `rejected`. It may also have new_expires_at, for retests. |
| equipment.csv | equipment, needs_calibration, needs_cleaning | The last two are `yes` or `no`. |
| uses.csv | step, equipment | What a step used. |
| calibrations.csv | equipment, status, at, expires_at | status is `passed`, or `failed`, which needs no expires_at. |
| cleanings.csv | equipment, at | When a cleaning was completed. |
| qualifications.csv | person, operation, status, at, expires_at | status is `qualified`, or `withdrawn`, which needs no expires_at. |
| rules.csv | operation, effective_from, second_signature, clean_hold_hours, needs_equipment | The site's rules. A step is held to the latest row for its operation when it started. The operation has to appear in steps.csv or qualifications.csv. second_signature and needs_equipment are `yes` or `no`. |

### Retests

approvals.csv may have one more column, new_expires_at. An `approved` row with a time there is a
retest. It's an approval as before, and from its own time it also gives the lot that expiry, in place
of the one from lots.csv or an earlier retest.

    lot,status,at,new_expires_at
    STARCH-3,approved,2026-01-15T09:00:00Z,
    STARCH-3,approved,2027-01-03T14:00:00Z,2027-07-03T00:00:00Z

- Any lot may be retested, raw or made, even after it has expired. A lot that's made from it keeps
  its own expiry.
- The new expiry may be sooner than the old one. Of two retests at the same time, the sooner expiry
  decides. A row with a blank cell leaves the expiry as it was.
- A retest doesn't excuse a draw that came before it.
- A retest is early if it's dated before the lot was received, or before its last step ended. It
  then approves nothing and extends nothing, but it can shorten. Until a retest that isn't early
  takes over, a draw goes by the soonest of the expiry in lots.csv and those of the early retests
  dated up to that draw.
- A new_expires_at stops both commands if it's malformed, if its row isn't `approved`, or if it isn't
  later than its row's time. That goes for an early retest too.

### Recipes

The folder may also have these two files, but not one without the other. The last line of `check`
then ends with "; recipes checked", and `trace` names each lot's recipe. example/ has none.

| File | Columns | A row might be |
|-|-|-|
| recipes.csv | recipe, material, effective_from, min_yield_percent, max_yield_percent | `G1,granules,2026-01-01T00:00:00Z,97,100` |
| ingredients.csv | recipe, ingredient, min_percent, max_percent | `G1,maize starch,15,17.5` |

Materials and ingredients match lots.csv's material exactly, and a recipe's material has to be some
lot's. A percentage is digits, with up to four decimals.

Every intermediate and finished lot, a rework too, is held to the latest recipe for its material
that was in force when its first step started. Its total is the sum of all its steps' draws, faulty
or not. An ingredient's share is what they drew from all lots of that material, and the yield is the
lot's amount, each as a percentage of the total. Both are compared exactly, and a limit itself is
allowed. So an ingredient with a minimum of 0 may be left out.

## What's proved, and what's tested

The proofs cover the judging: which faults there are, which batches inherit them, and whether each
batch's line says "no faults" or "HOLD". They take the records as the program read them. So a bad
batch can still pass if a row is missing, misread or filed under the wrong name, or if one person's
two spellings aren't matched. Nor do they rule out a crash, which would print no report.

These are proved:
- **A batch that's shown with "no faults" has nothing unfit in it.** This goes for the batch and all
  that went into it, however far back:
  - No lot was expired, unapproved or overdrawn when it was drawn. No draw passed on an approval or
    a retest that's older than its lot, or that came after the draw. Any retest that had run out,
    even an early one, had been replaced by one that counts.
  - Equipment that needs calibration was calibrated throughout each step. Equipment that needs
    cleaning had been cleaned within the hold time, and no other lot had been in it since.
  - Each step's performer signed, and was qualified throughout. There's a second signature unless
    the rule waived it. Any verifier is someone else, who was qualified and signed once the step had
    ended.
  - Every made lot drew at least 1 mg of something, and no finished batch stands rejected.
  - Where there are recipes, every made lot drew nothing but its recipe's ingredients, with each
    share and its yield in range.
- Every batch that's checked gets a verdict. `check` chooses exit code 1 if it lists any fault and 0
  if it lists none, so 0 means that none of those batches has anything unfit in it.
- A lot or a step is flagged for a kind of fault if it has that fault, and never if it doesn't. That
  goes for every kind in the table but `circular`, though a self-verified step isn't also
  not-verified. A draw is flagged as soon as its lot is overdrawn, and no sooner.
- Each fault is listed with all the finished batches that inherit it, and no others. A batch is held
  for exactly the faults that it inherits. If batches are named, just their faults are listed.
- A later approval, retest, calibration or qualification never excuses an earlier use, and never
  puts a fault on one.
- A lot with no retest of its own expires when lots.csv says. Filling in or changing a lot's
  new_expires_at can add or remove only expired-material, and only on draws from that lot.
- Adding an early retest removes no fault. The only kind that it can add is expired-material, on
  draws from its own lot.
- Recipes only add faults. A lot or a step keeps each kind of fault that it had without them, and
  the same batches inherit it.
- Once a folder has recipe files, adding a recipe can't change the kinds of fault in a lot that was
  started before it takes effect. But adding the files themselves gives no-recipe to the lots that
  were started before their material's first recipe.
- A share or a yield that's out of range is never rounded to a figure that's in range.

src/release.stet states the first of these, and src/breaches.stet defines each fault for the proofs.

These are only tested:
- Reading the files, and refusing those that can't be read or that don't fit together, such as a
  rule for an unknown operation or a recipe for an unknown material. That includes reading
  headings, percentages and new expiries, telling whether the folder has recipes, and refusing a
  quote that could hide a row.
- Noticing that the records changed during the reading. One case is missed, as the limits say.
- Telling that two names are one person, and finding a batch by its name.
- Finding `circular` lots, and so that retests and recipes leave that fault as it was.
- Each fault's explanation, such as which equipment, person, ingredient or expiry it names.
- That a fault is listed once for each cause, as when a step used two uncalibrated instruments or a
  lot has two wrong amounts. It's proved only that at least one is listed.
- The order of the faults, and the time of one that isn't about a draw.
- Putting the faults, their batches, their numbers and the totals into words, printing the report,
  and exiting with the code that was chosen.
- `trace`.

The tests are examples, damaged files, and records that change at each point of a run, and a separate
slow model. That's compared with all of the report but each fault's explanation, on generated sites,
both nearly sound and full of faults.

## Limits

A batch with "no faults" is only as sound as its records. These things can go unnoticed:
- A mistyped year can lift or lose a rejection, or lose a withdrawal.
- A missing row isn't noticed, and a file that's cut short, or has only its header, may not be.
  A stray quote in a heading can swallow a file's only row.
- A folder that has lost both recipe files is checked without them, and only the last line shows
  that. Where file names keep their case, Recipes.csv and Ingredients.csv aren't read.
- A misspelled heading for new_expires_at is ignored if it doesn't contain "expir", as `valid_until`
  doesn't, or if the right heading is there too. The retests under it are then plain approvals.
- `press-1` and `PRESS-1` are two machines. equipment.csv has no dates, so a change there applies to
  past steps too.
- `O'Neil`, `ONeil` and `Neil, O` are three people, and a letter that looks like the mark, such as
  U+02B9, makes a fourth. If each is qualified, one can verify another's work. Two people whose names
  differ only in their marks are taken for one.
- An operation may be misspelled in qualifications.csv, and a rule with the same misspelling is then
  accepted.
- An unfinished export is read as it is, if it lies still. A folder that's swapped for another and
  back within both readings of one file isn't noticed, but that takes thousands of swaps a second.

It doesn't judge these:
- Each use is judged as things stood then. An ingredient that's rejected later, or a calibration
  that fails later, puts no fault on an earlier step. Only a finished batch's rejection reaches what
  was made from it before.
- A verifier need only be qualified on signing, and not during the step.
- The answer never depends on today's date. So a finished batch's own expiry isn't judged unless the
  batch is drawn from, and nor is a signature for being dated in the future.
- It knows of no rules but those in rules.csv and the faults above. Without recipes, it doesn't judge
  what a lot was made from, or its yield.

Some sound records are refused, or are slow to check:
- A direction mark in a name, or a step with no end yet, stops the run.
- So can a note of several lines, such as one in the first column. Put such a note on one line.
- A site with 150,000 steps takes under a second and 150 MB, or 160 MB with as many retests, or
  230 MB with 50,000 recipes. But the time grows with the number of lots downstream of each lot whose
  faults are listed, so an unbroken chain of 20,000 mixtures that are all faulty takes about 12
  seconds.

## The fine print

NOTES.md has the rules that must always hold, and the finer points that this page leaves out.

### People

In a person's name, any run of spaces, punctuation and symbols is one gap, and is nothing at either
end. U+02BB and U+02BC count as punctuation. Case and invisible characters are ignored, and accents
count. So `O'Neil`, `O-Neil` and `o neil.` are one person, in signatures and qualifications alike.

### Headings and quotes

Cells and headings are trimmed, and a heading's case and any invisible characters in it are ignored.
If approvals.csv has no new_expires_at, a heading there that contains "expir", in any case, stops
both commands.

A quoted cell may run over several lines, in a row or a header. But if any line after the first has
enough commas to be a row (one fewer than the header's columns, or more), both commands stop, with
the file and the line where that row starts. Stray quotes and ditto marks look like that, and would
hide the rows between them.

### Records that change during a run

The files are read twice. If the folder or its files are replaced, changed, added or removed
meanwhile, both commands either answer from one version, or exit with 2, print no report, and say
that the records changed. Write each export to a new folder, and move it into place when it's
complete.
