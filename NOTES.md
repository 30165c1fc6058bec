# Notes

## Open questions about the spec
None.

## Rules that must always hold
1. A later approval, retest, calibration or qualification never excuses an earlier use.
2. Nothing that had expired or been withdrawn when it was used goes unreported.
3. Nobody verifies their own step, and a step that needs a second signature doesn't pass without one.
4. A draw is flagged as soon as the total drawn from its lot exceeds what was received, and no sooner.
5. Each fault is listed with all the finished batches that inherit it, and with no others.
6. A batch never passes because a record can't be read, or because its trail stops short.
7. No draw passes on an approval or a retest that's older than its lot.
8. A finished batch that stands rejected is never shown with "no faults", and nor is a batch made
   from it.
9. Every made lot in a batch with "no faults" drew at least 1 mg of something.
10. Where there are recipes, a batch shows "no faults" only if every made lot in it drew nothing but
    its recipe's ingredients, with each share and its yield in range.
11. A recipe that takes effect after a lot was started neither excuses nor faults it.
12. Recipes only add faults: each one that's listed without them is still listed, with the same
    batches.
13. Without new_expires_at, or with all its cells blank, every lot has the expiry in lots.csv.
14. A retest changes the expiry of its own lot alone. A lot that's made from it keeps its own.
15. Filling in new_expires_at on an approval never adds or removes any fault but expired-material.
16. A retest that's older than its lot can add expired-material, on draws from that lot, and never
    removes a fault.
17. No line that could be a whole row is ever read as part of another.
18. Nobody verifies their own step by typing one mark in place of another.
19. No answer comes from two versions of the records at once.

## Other rules
- A row that's malformed, repeats a lot, step, equipment or rule, or names an unknown lot, step or
  equipment stops the whole run, with its file and line. So does a missing file, unless it's both
  recipes.csv and ingredients.csv, a calibration for equipment that needs none, or a withdrawn
  qualification that no row grants.
- A rule whose operation is in neither steps.csv nor qualifications.csv, spelled exactly so, stops
  `check` and `trace` alike. The message has the operation, and the line of the first such rule.
- These stop both commands too: a malformed percentage, a minimum above its maximum, an ingredient's
  limit above 100, a repeated recipe name, two recipes for one material from the same moment, an
  ingredient that's repeated in a recipe or given for an unknown one, a recipe with no ingredients,
  and a recipe for a material that no lot has. An ingredient needn't have a lot.
- So does a new_expires_at that's malformed, that's on a row that isn't `approved`, or that isn't
  later than its row's time, even on an approval that doesn't count.
- A percentage has digits on both sides of its point, if it has one, and a fifth decimal is refused
  even if it's 0. A yield's limits may be of any size.
- Recipe files that have only their headers still count, so no recipe is then in force. A broken
  link under either name is a file that can't be read, and not one that was left out.
- In the rule for a row or a header that runs over several lines, a carriage return by itself also
  ends a line. A header's columns are all the cells that it's read as having, on any of its lines.
- A run doesn't try again when the records change. Other files in the folder may come and go.
- A folder that's swapped for another and back within the reading of one file isn't noticed, if that
  happens in both of that file's two readings. It takes thousands of swaps a second.
- A file that's a link to somewhere outside the folder is refused.
- In a person's name, the dot on a Turkish i isn't an accent, and an accent that's on no letter is
  part of the gap before it. A symbol is a gap even if it's drawn as letters, as ™ is. All names
  that have nothing but gaps, such as `-` and `?`, are one person.
- Names that aren't people's have to match exactly. Cells are trimmed.
- If rules.csv and qualifications.csv spell an operation in two ways that would match as people's
  names, the run stops. In steps.csv, another spelling is another operation, which has no rule.
- A record takes effect at its own time, and an expiry from its own time. A step doesn't include the
  moment at which it ends, unless it also started then. Times may be as fine as a microsecond.
- The latest approval, calibration or qualification replaces those before it, even one that would
  have lasted longer. Of two at the same time, the less generous decides.
- An approval counts from the very moment that its lot was received, or its last step ended. Any
  approval counts for a made lot with no steps. Quarantines and rejections count whatever their date.
- A draw goes by the latest retest that counts and is dated up to that very moment, or else by the
  soonest of lots.csv and the early retests. So a draw between an expiry and the next retest stays a
  fault, and names that expiry.
- A retest gives its expiry even if the lot is quarantined or rejected at the same time.
- batch-rejected is listed once, with the time of the latest rejection, after the lot's other faults
  as a whole. A rework inherits it even if it drew from the batch before the rejection.
- A draw's fault blames an early approval only if no other kind of row is dated up to the draw.
- A renewal during a step counts if it leaves no gap.
- A lot is tested at the moment of the draw, so it may expire later in that step.
- Draws from a lot at the same moment count together, and are all flagged. Every later draw is too.
- A draw of 0 mg is checked like any other, and passes its lot's faults on.
- A second signature has no deadline until its lot is drawn from. One that wasn't needed still has
  to be sound if any of it is there. A step with no rule in force needs one.
- Steps for the same lot need no cleaning between them, but each has to start within the hold time.
  A different lot always needs one, even if it's made from the first.
- A lot with no-steps or no-ingredients gets no fault for its recipe, and one with no-recipe gets no
  other. `trace` still names the recipe of a lot whose steps drew nothing.
- A lot's faults for its recipe come just before batch-rejected: no-recipe, wrong-amount by the
  ingredient's name, and wrong-yield. wrong-ingredient is the last of a step's faults at its time.
- Percentages print without trailing zeros or commas. A share or a yield is rounded to four decimals
  away from the allowed range, so it never looks as if it had passed.
- A fault belongs to the whole of the lot being made. One that has reached no finished batch is
  still listed, and gives exit code 1, unless batches were named.
- Faults in whole lots are listed first, by name, and then the others by time and step. A draw's
  fault has the time of the draw, a lapse its first moment, a signature's the end of the step, and
  any other the start.
