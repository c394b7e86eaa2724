# Notes

## Open questions
- **What do the stored results look like?** The spec gives no format. The command reads CSV, with
  one match on each row.
- **Where does one tournament end?** Dates, entrants and scores don't say. A long break ends one,
  and an optional column keeps apart those that overlap.
- **Is it a bye, or a lost first-round match?** In a cup with no groups, both leave the same
  results behind. It's read as a bye, unless something else shows that the match was played.
- **Who won a level tie?** Shoot-outs, lots and away-goal rules aren't in the results. The winner is
  whoever played on, and a level final has no winner.

## Rules that must always hold
1. Every match appears exactly once, in a stage or among the leftovers, with its score unchanged.
2. An advancement link points forward in time, and names someone who played in both places.
3. A missing match is shown as a gap. It never gets a score, and never counts in a table.
4. In a group, everyone meets everyone else equally often, counting the gaps.
5. A tie holds matches between the same two entrants, and nobody wins it against its full scores.
6. The order of the rows doesn't change the structure that's found.
