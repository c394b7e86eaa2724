# Notes

## Rules that must always hold
The code and the tests cite these by number.

1. Every match appears exactly once, in a stage or among the leftovers, with its score unchanged.
2. An advancement link points forward in time, and names someone who played in both places.
3. A missing match is shown as a gap, and is never given a result. No link leads into or out of a
   missing tie, whoever it names.
4. In a group, everyone meets everyone else equally often, counting the gaps.
5. A tie holds matches between the same two entrants, and nobody wins it against its full scores.
6. The order of the rows doesn't change the structure that's found, or which notes are followed.
7. A tie is never shown as missing while its match is among the leftovers, unless that match's score
   or date contradicts who played on, or it's noted as a friendly.
8. A table counts only its own group's real matches, and is in order of their points.
9. Every note is either true of the report or listed as not followed, and never both.
10. A note never changes or invents a score.
11. `--away-goals` never changes a score or a total, or moves a match to another place.
12. A complete cup never gets an invented leg that sends a loser on, with two exceptions, where its
    rows look just like those of a cup that did lose a leg:
    - One semi-final is drawn twice, once at each ground, the other is a single match, and both
      pairs play on. If any tie surely has two legs, so do these, and the later tie after them is
      the final unless the earlier has more matches.
    - A single match is played early, on the days of an earlier round's two legs.
13. A beaten side's late friendly, as it's defined under "Friendlies", changes no stage, winner or
    link.

## Other rules
These are the ones that neither SPEC.md nor README.md gives. Where the results allow two readings,
they say which is used unless a note says otherwise.

### Input
- Names that differ only in case, in outer spaces or in how an accent is encoded are one entrant,
  shown as first spelled. A country that changed its name is two.
- `home_team` and `away_team` also name those columns. Semicolons, tabs or bars may separate cells.
- A score is a whole number from 0 to 4,294,967,295. Anything else, or a blank, makes a bad row.
- A misplaced quote ends the reading, so bad rows after it aren't listed.
- A second row with the same date, entrants and result is left over as a duplicate. If it has the
  sides the other way round, the row that's shown in the tie says who was at home.
- A break ends a tournament even if the `tournament` label stays the same.

### Finding groups
- A group has at least three members, who meet up to four times each. A group of two is shown as a
  tie, and more meetings make another group stage. Groups are numbered in the order that they began.
- What could be a knockout or a group with gaps is a knockout.
- On its own, a group may have two flaws (gaps, or other matches in its midst), or more if it's
  large: a quarter of the matches in up to two legs. Beside groups of its size, having half of its
  matches is enough.
- In a group of more than ten, one of the two in its first match also has to have few flaws of its
  own: at most two, plus three eighths of its matches in up to two legs.
- If a group's match is missing and the same two meet straight after the group, that match fills the
  gap. In a group of four or more, there are two exceptions:
  - One of them first won or drew another match after the group, except against an outsider. So a
    friendly like that, just before a group's last match and after all its others, puts that match
    out of the group.
  - Two other members had an extra meeting on that day or before, and on a later day than all of the
    group's other matches. That's a meeting beyond the group's legs, and not a duplicate row. If
    this leaves another such match last, the rule applies to it in turn.
- If a tournament's only group has three members and is complete, and just two matches follow it on
  two later days, they're a semi-final and a final when second meets third and the winner by score
  then meets first. Those level on points may be in any order. Any other match after the group, even
  between outsiders, stops that, unless it's a noted or a late friendly.
- Two matches among three entrants are a group with a gap in two more cases:
  - The two who didn't meet go straight on to a tie whose note takes it out of that group.
  - The three are in no other group, the first match is on one of the days from a group of four's
    first match to its last, and one of the three then plays a tie against one of its members. That
    tie has to get a place. From that group's first day to the second match, the three may meet
    nobody else who is in no group, and the two in the second match may play no other between that
    group's last day and it.
- The last groups are "Placement groups" if others play a bracket for the title, and their members
  are all out: each lost a tie in it, or stayed behind in a group that it didn't win outright. They
  are listed last, don't say which places were at stake, and don't affect the earlier tables.
  Their members' other matches from then on are left over.

### The order of a group
- Of those who are level on points, the ones who went on toward the title come first in the table,
  then those who played for a place, the higher first, and then the rest. An entrant played for the
  place of its first placement tie, so everyone in "Places 5-8" is alike. Score difference and
  scores settle what remains, and entrants whom nothing separates share a position.
- Tables and links always go by the known points, so their positions may not be the organizers' own.
  An entrant with a match missing may reach the final as 3rd in its group.
- The organizers may have ranked level entrants in any order, and a missing group match may have had
  any result. The matches after the groups are read in an order that these allow, if it leaves no
  tie missing, and no match over between two who were in any of the tournament's groups. Other
  leftovers and duplicate rows don't stop it, but no order keeps the winner of a group out of the
  title's bracket to explain away a missing tie. Failing that, they're read by points, score
  difference and scores.
- If several orders would do:
  - The title goes to the largest bracket that the top of every group could be in, and of two as
    large, to the one with more possible group winners, and then to the one that ends later.
  - A placement match is for one place ("Third place") rather than a round ("Places 3-6"), and for
    as high a place as it can be.
  - If two placement matches could change places, the one whose entrants are higher by points and
    score difference is for the higher place. If the groups disagree, the later one is.
- A tie straight after several groups, between two who were level on points in one of them (at two
  or three for a win), is a group play-off if only one of them plays again, and no other tie has
  begun. That holds where the best thirds go on too.

### Ties
- Matches in a row between the same two are one tie. Two are added up, and more are decided by wins.
- A draw and then a second match are two legs or a replay, as the rest of the round suggests.
- A lone match in a round that mostly has two legs has a gap. A lone draw elsewhere has none, since
  a missing replay looks like a shoot-out.
- A single match that's only near another tie's two legs goes to its winner, if the rounds then have
  fewer gaps and leftovers. With as many, the reading whose final has more matches is used.
- Without a note or away goals, a level tie goes to whoever played on, and a level final has no
  winner. Whom each side met later shows which played on for the title or for the higher places.
  Only a match in a later place counts, and not a leftover or a missing tie.
- If every tie of a round was level, nothing may show that:
  - In the title's bracket, the side that leads to the later final went on. On the same day, the
    alphabet decides.
  - In a placement round, no winners are named, and the next ties are listed in the same round.
- If the loser plays on in place of the winner, the tie has a missing leg or play-off where legs are
  in use. Otherwise that result is left over.
- Two legs with a win each also have a missing play-off if the side that's ahead then meets only
  beaten sides, and the other next meets an unbeaten one that has played a tie. If two ties could
  each have lost one, the side that leads to the later final went on, as after level ties.
- A loser who wins its next tie, and then meets someone who is unbeaten and has another tie, is
  taken to be still in.
- If only some of a tie's matches contradict who played on, the others fill its place, and those are
  left over.

### Rounds
- A win over an outsider before the first round or the groups is a preliminary or qualifying tie.
- Nobody begins a tie until the day after their last group or tie, and one that does is left over.
  Groups that share a day for an entrant have no link for that entrant.
- After groups, the title's bracket needs someone who could have won a group. After a single group,
  its runner-up will do, in a bracket of more than one round.
- Without groups, a bracket needs more than one match, and has to explain at least half of its
  entrants' ties. Otherwise all of them are left over.
- A placement match is between entrants who went out in the same round, or finished in the same or
  next position in the groups. Placement stages are listed after the final, and have no missing
  ties.
- In numbering the places, a missing tie's unknown loser is taken to be someone from the groups who
  played no other tie, and finished as high as one of the bracket did. It isn't named.

### Byes and missing ties
- An entrant who starts late has a bye in the round just before its first.
- If each loser of a round next meets another of them, but for one who meets an entrant from outside
  the bracket, that entrant lost the round's missing tie. After groups, it has to be from a group.
  Beside an outsider who meets several of the losers, one who meets just one played a friendly.
  The same goes for the one other member of the placement groups that a round's losers are all in.
- That missing tie takes the place of the round's only bye. If there are several, or the round has
  one played tie and comes before the semi-finals, just one bye has to be unearned, and not for an
  entrant who could have won its group. Otherwise the newcomer's matches are left over.
- Someone who has only met beaten sides so far may have lost a missing tie, so meeting it needn't
  show who won a level tie. That reading is only used if it leaves nothing over.
- In a cup with no groups, any other lost match whose loser hadn't played before is read as a bye.
- After groups, a rare bye is shown as a missing tie if someone who finished as high had to play in
  that round. For an entrant who has already played a tie, any such bye is. One who could have won
  its group may have been ranked above the others in it, though not above one who skipped a round
  that it played. Someone who is only known as a missing tie's loser keeps its bye before that tie.
- A match from before the last groups began never fills a missing tie after them.

### Friendlies
- A tournament's last match is a late friendly if it's more than three days after all the others,
  is one side's only match, and without it the other side is shown losing a tie. It's left over, and
  the rest reads exactly as without it, so the match before it may be one too. Duplicates, noted
  friendlies and rows with one entrant on both sides don't count as matches here.
- A side isn't "shown losing a tie" by a missing tie, which has no result, or by away goals.
- A `known_stage` on a late friendly can make it a tie, and a `known_winner` there can't. The notes
  on earlier rows are judged without it.
- After the last groups, an outsider's only match is a friendly if it's more than three days after
  all the other ties. It doesn't show who went on.
- A noted friendly still counts toward tournaments' dates and breaks, and toward a name's first
  spelling. Of its copies, the first is left over as a friendly and the rest as duplicates.

### The organizers' notes
- After a `known_winner`, the rounds are read as if scores had settled the tie. On a row that's in
  no tie, it changes nothing.
- Scores are full unless the tie has a gap without the note, or is a lone leg in a round that has
  two. No note opens any other gap to let the side that was behind win.
- These contradict each other: two winners of one tie, two finals, two ties for third place, one tie
  as both, and a friendly whose copy has another stage.
- Stages that are all true without being followed change nothing.
- The same notes are followed with `--away-goals`. One that wasn't followed is no longer listed if
  away goals make it true.
- A noted `final` or `third place` is its entrants' last tie. Their later matches are left over.
- A finalist doesn't play for third place, and nor does the winner of a semi-final, unless only away
  goals make it the winner. Any other two may.
- With the final lost, a noted `third place` names the other sides of its entrants' semi-finals in
  it. With no semi-finals, it names the best two others in one group, or the best other in each of
  two. Otherwise the finalists are "?".
- A `knockout` match between two who are out is for the places that either could have finished in.
  Between a single group's third and fourth, it shows a lost final as `third place` does.
- A noted tie is a bracket by itself, if nothing else is. Any match that the same two play straight
  after a noted one is kept out of the groups too.
