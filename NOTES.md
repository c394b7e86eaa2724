# Notes

## Open questions
- **Is a cup complete, if it looks just like one that lost a leg?** Say that one semi-final is drawn
  twice, once at each ground, the other is a single match, and both pairs play on. The draws may be
  a replay and a shoot-out, or two legs beside a lost one. If any tie surely has two legs, so do
  these, and the later tie after them is the final unless the earlier has more matches. That can
  send the single match's loser on, against rule 12 if it was a replay. Reading a replay would give
  some cups that did lose a leg the wrong champion. The same doubt arises for a single match that's
  played early, on the days of an earlier round's two legs.
- **Is a missing tie's loser "shown losing a tie", for rule 13?** It isn't taken to be, since a
  missing tie has no result. So its late friendly can still change the rounds.

## Rules that must always hold
1. Every match appears exactly once, in a stage or among the leftovers, with its score unchanged.
2. An advancement link points forward in time, and names someone who played in both places.
3. A missing match is shown as a gap. It never gets a score, and never counts in a table. No link
   leads into or out of a missing tie, whoever it names. A table counts only its own group's matches.
4. In a group, everyone meets everyone else equally often, counting the gaps.
5. A tie holds matches between the same two entrants, and nobody wins it against its full scores.
6. The order of the rows doesn't change the structure that's found, or which notes are followed.
7. A tie is never shown as missing while its match is among the leftovers, unless that match's score
   or date contradicts who played on, or it's noted as a friendly.
8. A table is in order of the points from real matches, and no missing match is ever given a result.
9. Every note is either true of the report or listed as not followed, and never both.
10. A note never changes or invents a score.
11. `--away-goals` never changes a score or a total, or moves a match to another place.
12. A complete cup never gets an invented leg that sends a loser on.
13. A beaten side's late friendly, as it's defined below, changes no stage, winner or link.

## Other rules
Input
- The results are CSV, with one match on each row.
- A long break ends a tournament, and the optional `tournament` label keeps apart those that
  overlap.
- Names that differ only in case, in outer spaces or in how an accent is encoded are one entrant,
  shown as first spelled. A country that changed its name is two.
- `home_team` and `away_team` also name those columns. Semicolons, tabs or bars may separate cells.
- A misplaced quote ends the reading, so bad rows after it aren't listed.
- A row with a blank score is a bad row. A score is a whole number from 0 to 4,294,967,295.
- A second row with the same date, entrants and result is left over as a duplicate. With other
  scores, the two are read as legs, as in a double-header.
- A break ends a tournament even if the `tournament` label stays the same.

Groups
- A group of two is shown as a tie.
- A group has at least three members, who meet up to four times each. More meetings make another
  group stage. Groups are numbered in the order that they began.
- On its own, a group may have two flaws (gaps, or other matches in its midst), or more if it's
  large: a quarter of the matches in up to two legs. Beside groups of its size, having half of its
  matches is enough.
- In a group of more than ten, one of the two in its first match also has to have few flaws of its
  own: at most two, plus three eighths of its matches in up to two legs.
- A table is ordered by points. Of those who are level, the ones who went on toward the title come
  first, then those who played for a place, the higher first, and then the rest. Score difference
  and scores settle what remains, and entrants whom nothing separates share a position.
- Another order of the groups isn't used if it leaves a tie missing, or leaves over a match between
  two who were in any of the tournament's groups. Other leftovers and duplicate rows don't stop it.
- No order keeps the winner of a group out of the title's bracket to explain away a missing tie.
- The place that an entrant played for is that of its first placement tie, so everyone in "Places
  5-8" is alike. Links give the table's positions, which may not be the organizers' own.
- A tie straight after several groups, between two who were level on points in one of them (at two
  or three for a win), is a group play-off if only one of them plays again, and no other tie has
  begun. That holds where the best thirds go on too. If both play on, it isn't a play-off.
- If a group's match is missing and the same two meet straight after the group, that match fills it.
  In a group of four or more it doesn't if one of them first won or drew another match after the
  group, except against an outsider. So a friendly like that, just before a group's last match and
  after all its others, puts that match out of the group.
- Nor, in a group of four or more, does a match that comes after all of the group's others fill its
  gap, if two other members had an extra meeting on that day or before, and after all of those
  others. That's a meeting beyond the group's legs, and not a duplicate row. "After" means on a
  later day. If that leaves another such match last, the rule applies to it in turn.
- If a tournament's only group has three members and is complete, and just two matches follow it on
  two later days, they're a semi-final and a final when second meets third and the winner by score
  then meets first. Those level on points may be in any order. Any other match after the group, even
  between outsiders, stops that, unless it's a noted or a late friendly.
- Two matches among three entrants who are in no other group are a group with a gap, if the first is
  on one of the days from a group of four's first match to its last, and one of the three then plays
  a tie against one of its members. That tie has to get a place. From that group's first day to the
  second match, the three may meet nobody else who is in no group, and the two in the second match
  may play no other between that group's last day and it.

Ties and rounds
- Every tournament that ends with ties is taken to have a final.
- Without a note or away goals, the winner of a level tie is whoever played on, and a level final
  has no winner. Only a match in a later place shows who played on. A leftover or a missing tie
  doesn't.
- If each loser of a round next meets another of them, but for one who meets an entrant from outside
  the bracket, that entrant lost the round's missing tie. After groups, it has to be from a group.
  Beside an outsider who meets several of the losers, one who meets just one played a friendly.
  The same goes for the one other member of the placement groups that a round's losers are all in.
- That missing tie takes the place of the round's only bye. If there are several, or the round has
  one played tie and comes before the semi-finals, just one bye has to be unearned, and not for an
  entrant who could have won its group. Otherwise the newcomer's matches are left over.
- Someone who has only met beaten sides so far may have lost a missing tie, so meeting it needn't
  show who won a level tie. That reading is only used if it leaves nothing over.
- In a cup with no groups, any other lost match whose loser hadn't played before is read as a bye.
- A win over an outsider before the first round or the groups is a preliminary or qualifying tie.
- Matches in a row between the same two are one tie. Two are added up, and more are decided by wins.
- A draw and then a second match are two legs or a replay, as the rest of the round suggests.
- A lone match in a round that mostly has two legs has a gap. A lone draw elsewhere has none, since
  a missing replay looks like a shoot-out.
- A single match that's only near another tie's two legs goes to its winner, if the rounds then have
  fewer gaps and leftovers. With as many, the reading whose final has more matches is used.
- If the loser plays on in place of the winner, the tie has a missing leg or play-off where legs are
  in use. Otherwise that result is left over.
- Two legs with a win each also have a missing play-off if the side that's ahead then meets only
  beaten sides, and the other next meets an unbeaten one that has played a tie. If two ties could
  each have lost one, the side that leads to the later final went on, as after level ties.
- A loser who wins its next tie, and then meets someone who is unbeaten and has another tie, is
  taken to be still in.
- If only some of a tie's matches contradict who played on, the others fill its place, and those are
  left over.
- Nobody begins a tie until the day after their last group or tie. One that does is left over,
  so nobody plays two rounds on one day.
  Groups that share a day for an entrant have no link for that entrant.
- A match from before the last groups began never fills a missing tie after them.
- An entrant who starts late has a bye in the round just before its first.
- After groups, a rare bye is shown as a missing tie if someone who finished as high had to play.
  For an entrant who has already played a tie, any such bye is. One who could have won its group
  may have been ranked above the others in it, though not above one who skipped a round that it
  played. Someone who is only known as a missing tie's loser keeps its bye before that tie.
- That holds for a real bye after a tie too. If six play three ties, and the best winner goes
  straight to the final while someone who finished as high plays on, the bye is a missing tie
  against "?".
- A tournament's last match is a late friendly if it's more than three days after all the others,
  is one side's only match, and without it the other side is shown losing a tie. It's left over, and
  the rest reads exactly as without it, so the match before it may be one too. Duplicates, noted
  friendlies and rows with one entrant on both sides don't count as matches here, and nor does a tie
  count that's only lost on away goals.
- After the last groups, an outsider's only match is a friendly if it's more than three days after
  all the other ties. It doesn't show who went on.
- After groups, the title's bracket needs someone who could have won a group. After a single group,
  its runner-up will do, in a bracket of more than one round.
- Without groups, a bracket needs more than one match, and has to explain at least half of its
  entrants' ties. Otherwise all of them are left over.
- A placement match is between entrants who went out in the same round, or finished in the same or
  next position in the groups. Placement stages are listed after the final, and have no missing
  ties.
- In numbering the places, a missing tie's unknown loser is taken to be someone from the groups who
  played no other tie, and finished as high as one of the bracket did. It isn't named.
- The last groups are "Placement groups" if others play a bracket for the title, and their members
  are all out: each lost a tie in it, or stayed behind in a group that it didn't win outright. They
  are listed last, don't say which places were at stake, and don't affect the earlier tables.
  Their members' other matches from then on are left over.

Away goals
- `--away-goals` applies to any tie that's shown as two legs, with both played and each side at home
  once. If it's level on aggregate, whoever has more with away goals counted double wins it. Away
  goals never beat a lead on aggregate.
- That replaces "went on" for the same side. A tie stays as it is if it's "won, as noted", or if the
  other side "went on".
- The rounds aren't read again, and the same notes are followed. A note that wasn't followed is no
  longer listed if away goals make it true.
- Where a duplicate row has the sides the other way round, the row that's shown in the tie says who
  was at home.

The organizers' notes
- `known_winner` settles a tie that's level or has a gap, and the rounds are read as if scores had.
  On a row that's in no tie it changes nothing, and is true only if the row's score says the same.
- `known_stage` leaves a `friendly` over, puts a `knockout` match in a tie of any kind, and makes a
  tie the `final` or the one for `third place`. Any other stage or winner makes a bad row.
- A note on one row of a tie is enough, and duplicate rows share their notes. Of a friendly's
  copies, the first is left over as a friendly and the rest as duplicates.
- A friendly still counts toward tournaments' dates and breaks, and toward a name's first spelling.
- A note isn't followed against a tie's full scores or a rule that must always hold. Except for
  `friendly`, it isn't followed if that would leave more matches over. It's then read as blank.
- A `known_stage` on a late friendly can make it a tie, and a `known_winner` there can't. The notes
  on earlier rows are judged without it, so they can decide whether it's left over.
- Scores are full unless the tie has a gap without the note, or is a lone leg in a round that has
  two. No note opens any other gap to let the side that was behind win.
- Notes that contradict each other are all read as blank: two winners of one tie, two finals, two
  ties for third place, one tie as both, or a friendly whose copy has another stage. So are any two
  that can each be followed, but not together, so one wrong note can cancel several right ones. No
  side wins by having more notes. One that comes true anyway isn't listed.
- Stages that are all true without being followed change nothing.
- A noted `final` or `third place` is its entrants' last tie. Their later matches are left over.
- A finalist doesn't play for third place, and nor does the winner of a semi-final, unless only away
  goals make it the winner. Any other two may.
- With the final lost, a noted `third place` names the other sides of its entrants' semi-finals in
  it. With no semi-finals, it names the best two others in one group, or the best other in each of
  two. Otherwise the finalists are "?".
- A `knockout` match between two who are out is for the places that either could have finished in.
  Between a single group's third and fourth, it shows a lost final as `third place` does.
- A noted tie is a bracket by itself, if nothing else is. Any match that the same two play straight
  after a noted one is kept out of the groups too.
- Two matches among three make a group with a gap, if the two who didn't meet go straight on to a
  tie whose note takes it out of that group.
