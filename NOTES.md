# Notes

## Open questions about the spec
None.

## Rules that must always hold
1. A later approval, retest, calibration or qualification never excuses an earlier use.
2. Nothing that had expired or been withdrawn when it was used goes unreported.
3. Nobody verifies their own step, even by typing one mark in place of another, and a step that needs
   a second signature doesn't pass without one.
4. A draw is flagged as soon as the total drawn from its lot exceeds what was received, and no sooner.
5. Each fault is listed with all the finished batches that inherit it, and with no others.
6. A batch never passes because a record can't be read, and no line that could be a whole row is ever
   read as part of another.
7. A batch never passes because its trail stops short. Every made lot in a batch with "no faults"
   drew at least 1 mg of something.
8. Only a lot's own retests change the expiry that it has in lots.csv, and a new expiry adds or
   removes no fault but expired-material, on draws from that lot. No draw passes on an approval or a
   retest that's older than its lot, so such a retest can add that fault, and never removes any.
9. A finished batch that stands rejected is never shown with "no faults", and nor is a batch made
   from it.
10. Where there are recipes, a batch shows "no faults" only if every made lot in it drew nothing but
    its recipe's ingredients, with each share and its yield in range.
11. A recipe never excuses a fault of another kind, or changes which batches inherit it. One that
    takes effect after a lot was started neither excuses nor faults that lot.
12. No answer comes from two versions of the records at once.

## Other rules

### Reading the records
- Both commands stop, with the file and the line, at a row that's malformed, that repeats a lot,
  step, equipment, rule or recipe, or that names an unknown lot, step, equipment or recipe.
- They also stop at a calibration for equipment that needs none, a withdrawn qualification that no
  row grants, a minimum above its maximum, an ingredient's limit above 100, an ingredient that's
  repeated in a recipe, two recipes for one material from the same moment, and a recipe with no
  ingredients. An ingredient needn't have a lot.
- A rule's operation has to be spelled exactly as a step or a qualification spells it. The refusal
  has the operation, and the line of the first such rule.
- A required file that's missing stops the run, and so does a link to somewhere outside the folder.
  A broken link under a recipe file's name is a file that can't be read, and not one that was left
  out.
- Recipe files that have only their headers still count, so no recipe is then in force.
- A percentage has digits on both sides of its point, if it has one, and a fifth decimal is refused
  even if it's 0. A yield's limits may be of any size.
- In the rule for a row or a header that runs over several lines, a carriage return by itself also
  ends a line. A header's columns are all the cells that it's read as having, on any of its lines.
- A run doesn't try again when the records change. Other files in the folder may come and go.

### Names
- In a person's name, the dot on a Turkish i isn't an accent, and an accent that's on no letter is
  part of the gap before it. A symbol is a gap even if it's drawn as letters, as ™ is. All names
  that have nothing but gaps, such as `-` and `?`, are one person.
- Names that aren't people's have to match exactly. But if rules.csv and qualifications.csv spell an
  operation in two ways that would match as people's names, the run stops. In steps.csv, another
  spelling is another operation, which has no rule.

### Judging
- A record takes effect at its own time, and an expiry from its own time. A step doesn't include the
  moment at which it ends, unless it also started then. Times may be as fine as a microsecond.
- The latest approval, calibration or qualification replaces those before it, even one that would
  have lasted longer. Of two at the same time, the less generous decides. A renewal during a step
  counts if it leaves no gap.
- Any approval counts for a made lot with no steps. Quarantines and rejections count whatever their
  date.
- A retest gives its expiry even if the lot is quarantined or rejected at the same time.
- A lot is tested at the moment of the draw, so it may expire later in that step.
- Draws from a lot at the same moment count together, and are all flagged. Every later draw is too.
- A draw of 0 mg is checked like any other, and passes its lot's faults on.
- A second signature has no deadline until its lot is drawn from. One that wasn't needed still has
  to be sound if any of it is there. A step with no rule in force needs one.
- Steps for the same lot need no cleaning between them, but each has to start within the hold time.
  A different lot always needs one, even if it's made from the first.
- A lot with no-steps or no-ingredients gets no fault for its recipe, and one with no-recipe gets no
  other. `trace` still names the recipe of a lot whose steps drew nothing.

### The report
- A fault belongs to the whole of the lot being made. One that has reached no finished batch is
  still listed, and gives exit code 1, unless batches were named.
- Faults in whole lots are listed first, by name, and then the others by time and step. A draw's
  fault has the time of the draw, a lapse its first moment, a signature's the end of the step, and
  any other the start.
- A lot's faults as a whole end with no-recipe, wrong-amount by the ingredient's name, wrong-yield
  and batch-rejected. wrong-ingredient is the last of a step's faults at its time.
- batch-rejected is listed once, with the time of the latest rejection.
- expired-material names the expiry that the lot had at the draw. not-approved blames an early
  approval only if no other kind of row is dated up to the draw.
- Percentages print without trailing zeros or commas. A share or a yield is rounded to four decimals
  away from the allowed range, so it never looks as if it had passed.
