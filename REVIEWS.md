# Reviews

Bugs 1 to 4 and 6 to 8 have since been fixed. The other bugs and the questions stand, and README.md
gives them as limits.

## 2027-01-09, at 3d173b6

**Tried,** on the built program: real tournaments (the World Cups of 1958 and 1982, Euro 1968 and
three Copas América); about 1,300 simulated formats, whole, on uneven dates, with a row lost, with a
friendly and with true notes; 400,000 random or damaged inputs, some with wrong notes, and a quarter
of them shuffled too; odd CSV and options; and Swiss events, league seasons and damaged cups of up to
73,000 rows. Nothing crashed, no answer depended on the rows' order, and none took over 5 seconds.

Each input below has the header `date,home,away,home_score,away_score`, and needs no option. Each run
exits with 0.

### Bug 1. In a complete cup, both semi-finals go to the losers, and the wrong side is champion

    1980-06-01,Chile,Peru,4,0
    1980-06-01,Ghana,Togo,2,0
    1980-06-04,Chile,Ghana,2,0
    1980-06-07,Peru,Togo,1,0
    1980-06-08,Ghana,Chile,0,1

**Right:** Chile and Ghana win the semi-finals, Chile wins the two-leg final, and Peru is third. That
explains every row with no gap. No semi-final has two legs, and no loser plays on in a winner's place,
so NOTES.md gives no ground for a gap.

**Did:** each semi-final gets an invented missing leg, with "Peru went on" and "Togo went on". Then
"Final: Peru won", and Chile v Ghana is for third place. It's the same after quarter-finals or groups,
or with two legs for third place. It's right if the final's first leg is a day later.

### Bug 2. One later friendly by a level tie's loser takes the title from the champion

    1980-06-01,Chile,Peru,1,1
    1980-06-02,Ghana,Togo,2,0
    1980-06-06,Chile,Ghana,2,0
    1980-07-20,Peru,Laos,0,1

**Right:** as without the last row, "Chile went on" and "Final: Chile won", with Peru v Laos left
over. README.md only warns of friendlies between entrants, and of outsiders who play two or more.

**Did:** "Peru went on", "Semi-final 2: missing, Laos v Ghana" and "Final: Laos won". The real final
is for third place, and the real second semi-final is left over.

The friendly does harm even where it's left over, though NOTES.md says that a leftover doesn't show
who played on. Here the played final is shown as missing, against rule 7:

    1980-06-01,Iran,Chile,1,2
    1980-06-01,Fiji,Ghana,0,1
    1980-06-04,Chile,Iran,3,1
    1980-06-04,Ghana,Fiji,1,1
    1980-06-10,Chile,Peru,0,0
    1980-06-11,Ghana,Togo,2,1
    1980-06-13,Peru,Chile,1,1
    1980-06-14,Togo,Ghana,0,1
    1980-06-19,Chile,Ghana,2,0
    1980-06-22,Ghana,Chile,0,1
    1980-07-20,Peru,Laos,1,0

**Right:** Chile wins the final, and only Peru v Laos is left over. **Did:** "Final: missing, Peru v
Ghana", with both legs of the final left over beside the friendly.

In simulated cups with no groups, one such match by a random entrant, 30 days after the final, spoiled
124 of 2,156 that were right without it.

### Bug 3. One later friendly overturns a tie's full scores, and even its noted winner

    1950-06-01,Chile,Peru,2,0
    1950-06-01,Ghana,Togo,2,0
    1950-06-01,Iran,Fiji,2,0
    1950-06-04,Peru,Chile,1,0
    1950-06-04,Togo,Ghana,0,0
    1950-06-04,Fiji,Iran,0,0
    1950-06-10,Chile,Ghana,1,0
    1950-06-14,Ghana,Iran,1,0
    1950-06-18,Chile,Iran,1,0
    1950-07-20,Peru,Laos,1,0

**Right:** as without the last row, three qualifying ties and then a group that Chile wins, with Peru
v Laos left over. Chile beat Peru 2-1 over both legs and played on, so rule 5 makes Chile the winner.

**Did:** "Peru went on" by an invented missing play-off, two missing semi-finals, "Final: Peru won",
and the real final group as "Placement groups". With `known_winner` Chile on Peru 1-0 Chile, the report
is the same, and that true note is listed as not followed.

### Bug 4. A missing final names a side that's shown losing its semi-final

    1980-06-01,Chile,Peru,2,0
    1980-06-02,Ghana,Togo,3,2
    1980-06-04,Peru,Chile,2,1
    1980-06-05,Togo,Ghana,1,4
    1980-06-09,Togo,Peru,0,1
    1980-07-09,Peru,Laos,1,0

**Right:** as without the last row, a missing final between Chile and Ghana, and Peru third.

**Did:** "Chile won 3-2 on aggregate" against Peru, and then "Final: missing, Peru v Ghana". The match
for third place is left over.

### Bug 5. With a note, one entrant both loses in a round and has a bye in it

This one's header ends with `,known_stage`.

    1980-06-01,Peru,Chile,1,2,knockout
    1980-06-05,Chile,Ghana,2,1,
    1980-06-09,Peru,Ghana,2,1,third place

**Right:** any report that agrees with itself, listing a note as not followed if need be.

**Did:** Peru loses the quarter-final, is also in that round's "Byes: Peru, Ghana", and is named in a
missing semi-final. No note is listed. I only met this in random inputs with notes.

### For the owner to decide

These follow README.md or NOTES.md, but each can mislead a site's readers. I saw each of them.
- **Two cups less than 150 days apart are read as one.** Cups in June and October among the same four
  came out as one group with no final. Should the default break be shorter?
- **A mistyped copy of a final** (1-0, and 1-3 on the same day) is read as two legs, and changes the
  champion. Should two results on one day be flagged?
- **A two-leg final with its second leg lost** goes to the first leg's winner with no gap, even after
  two-leg semi-finals, and `known_winner` can't correct it. Should it?
- **With the final lost, the semi-finals can become "Final" and "Third place",** where entrants were
  level in the groups, even with both noted as `knockout`. A champion is then named who may not be one.
- **After two level semi-finals, the later match is the final,** even where `--away-goals` would give
  both semi-finals to the other two. Nothing in the report says that the champion is a guess.
- **If a group's match is lost and the same two play the final,** the final is counted in the table,
  and the report has no final and no gap.
- **A qualifying tie is left over** if its second leg is after another group's first match, though its
  winner hasn't begun its own group. Should it still be a qualifier?
- **Two stray quotes in an ignored column,** one opening a cell and one ending the next row, make the
  two rows one. That's valid CSV, but a match is lost with no warning. Should a cell over two lines be
  refused?

## 2027-01-09, a second review, at 13d52dc

The code is as it was at 3d173b6, so the five bugs above are still open. These are other ones.

**Tried,** on the built program, about 1,400 simulated formats and schedules with known answers:
best-of series, replays, rounds that differ in format, stepladders, Page play-offs, challenge rounds,
odd byes, split leagues, groups of uneven size, up to six legs and postponed matches. About 500 of
them were also run with a row lost. About 630 were run with true notes on every tie, with every row
twice, with rows that have one entrant on both sides, and with noted friendlies, and those last three
never changed a structure. I also tried tournaments that overlap, tables with two points for a win,
odd names, dates and line ends, a file cut at each byte, links, pipes, and ladders, tours and leagues
of up to 93,000 rows. Nothing crashed.

Each input below has the header `date,home,away,home_score,away_score`, and needs no option. Each run
exits with 0.

### Bug 6. One lost match in a group of three, beside a group of four, gives the wrong champion

    1980-06-01,Chile,Peru,2,0
    1980-06-01,Ghana,Togo,2,0
    1980-06-01,Fiji,Laos,2,0
    1980-06-04,Chile,Ghana,2,0
    1980-06-04,Peru,Togo,2,0
    1980-06-07,Chile,Togo,2,0
    1980-06-07,Peru,Ghana,2,0
    1980-06-07,Iran,Fiji,1,1
    1980-06-12,Chile,Fiji,0,1
    1980-06-12,Iran,Peru,1,0
    1980-06-15,Chile,Peru,1,0
    1980-06-16,Iran,Fiji,1,0

**Right:** as with the lost row `1980-06-04,Iran,Laos,3,0`, two groups, two semi-finals, Chile third
and Iran champion, with Iran v Laos as a gap. Even if that group isn't found, all four knockout
matches are there, and Chile and Peru both lost theirs on 12 June.

**Did:** "Final: Chile won", which is the match for third place. Both semi-finals, the real final and
the small group's matches are left over, and no gap is shown. With other scores, a group match
becomes a quarter-final. All 600 simulated losses from such a group gave a wrong structure, and 21 a
wrong champion or none.

### Bug 7. A complete group of three takes its semi-final and final into the table

    1980-06-01,Chile,Peru,2,0
    1980-06-03,Peru,Ghana,2,1
    1980-06-05,Ghana,Chile,0,1
    1980-06-10,Peru,Ghana,1,0
    1980-06-14,Chile,Peru,0,1

**Right:** Chile wins the group, the second beats the third, and Peru wins the final. That explains
every row with no gap. README.md says "A knockout or a group with gaps: a knockout", and rule 3 says
that a table counts only its own group's matches.

**Did:** one group of two legs, with Peru top on 9 points, an invented missing match Chile v Ghana,
and no final. It happened in all 500 simulated tournaments with one to three legs and these two single
matches. A `final` note corrects it.

### Bug 8. A lost play-off shows the played final as missing, if there's a match for third place

    1980-06-01,Chile,Peru,2,0
    1980-06-01,Ghana,Togo,2,0
    1980-06-08,Peru,Chile,1,0
    1980-06-08,Togo,Ghana,0,1
    1980-06-21,Chile,Togo,1,0
    1980-06-22,Peru,Ghana,1,0

**Right:** Chile and Peru won a leg each, and their play-off is lost. Peru went on and won the final,
and Chile is third. NOTES.md says that where the loser plays on in the winner's place, the tie has a
missing leg or play-off. The program reads it so without the row for third place.

**Did:** "Chile won 2-1 on aggregate" and "Final: missing, Ghana v Chile", with the real final and the
match for third place left over. `known_winner` Peru on the first row isn't followed. A `final` note
gives the right champion, but leaves the first leg over and shows a leg as missing. In best-of-three
semi-finals that went to three matches, 117 of 594 lost rows cost the cup its champion.

### Bug 9. A semi-final's lost second leg leaves the whole knockout over

    1980-06-01,Chile,Peru,2,0
    1980-06-01,Ghana,Togo,2,0
    1980-06-04,Chile,Ghana,2,0
    1980-06-04,Peru,Togo,2,0
    1980-06-07,Chile,Togo,2,0
    1980-06-07,Peru,Ghana,2,0
    1980-06-14,Ghana,Peru,1,0
    1980-06-28,Peru,Chile,2,0
    1980-07-05,Chile,Peru,1,0

**Right:** Peru went on from a semi-final with a missing leg, by the same rule as in bug 8, and won
the two-leg final against the group's winner. The lost row is `1980-06-21,Peru,Ghana,3,0`.

**Did:** only the group. The last three rows are left over, so there's no final and no gap, though
the top two met home and away. `known_winner` Peru on the lone leg isn't followed.

The rule fails in a plain cup too, if the other ties' first legs are drawn:

    1980-06-01,Peru,Chile,0,1
    1980-06-01,Ghana,Togo,2,2
    1980-06-08,Togo,Ghana,0,1
    1980-06-15,Peru,Ghana,0,0
    1980-06-22,Ghana,Peru,1,0

**Right:** "Peru went on" with a missing leg, as it says if Ghana's first leg is 2-1. **Did:** Peru has
a bye and its match with Chile is left over, though both other ties are shown as "two legs".

### Bug 10. Soon after a qualifier, one lost match drops an entrant from its group

    1980-06-01,Peru,Iran,1,0
    1980-06-04,Cuba,Mali,0,0
    1980-06-04,Ghana,Chile,0,4
    1980-06-04,Fiji,Togo,3,1
    1980-06-04,Oman,Peru,1,1
    1980-06-07,Cuba,Chile,0,2
    1980-06-07,Mali,Ghana,1,2
    1980-06-07,Oman,Togo,0,2
    1980-06-10,Chile,Mali,1,3
    1980-06-10,Cuba,Ghana,0,4
    1980-06-10,Oman,Fiji,1,1
    1980-06-10,Togo,Peru,0,2
    1980-06-13,Chile,Fiji,3,4
    1980-06-13,Peru,Ghana,0,3
    1980-06-16,Fiji,Ghana,1,2

**Right:** a qualifier, two groups of four with Peru v Fiji as a gap, semi-finals and a final. That
group has five of its six matches, and NOTES.md says that half is enough beside a group of its size.
It's right without the first row, or if that's a month earlier.

**Did:** a group of three without Fiji, and no gap. Oman 1-1 Fiji becomes a quarter-final with three
byes beside it, and Fiji 3-1 Togo is left over.

### Bug 11. A group whose pairs each meet five times in a row has matches left over

The input is 15 rows, each 1-0, one a day: Chile v Peru on 1 to 5 June 1980, Chile v Ghana on 8 to 12
June, and Peru v Ghana on 15 to 19 June.

**Right:** all 15 matches in groups, since everyone met equally often. NOTES.md says that more than
four meetings make another group stage.

**Did:** each pair's fifth match is left over, and isn't in any table. With other scores, one of them
becomes a "Final" and names a champion. It's right if the pairs take turns.

### For the owner to decide

I saw each of these too.
- **One `--win-points` covers all the decades in a file.** Where the organizers gave two points for a
  win, the default of 3 can change the bracket as well as the table. In 3,000 complete simulated
  tournaments of groups, a final and a match for third place, 161 got a wrong champion or none. All
  were right with `--win-points 2`. Should either ranking be allowed, as it is for play-offs?
- **Two cups that overlap, with no `tournament` label, become one,** even with no entrant in common.
  Two cups of four came out as one of eight with a missing final. With hundreds it's also slow: 500
  of 16 matches each (8,000 rows) took 103 seconds and showed 33,813 missing ties, against 0.2 seconds
  with labels. Should README.md warn of that?
- **A challenge round is left over as a friendly.** If a cup's winner then loses to the holder, who
  plays no other match, the challenger is shown as champion. It's the same in a cup of five for an
  entrant with two byes. A `final` note corrects it. Should README.md give that limit?
- **Page play-offs** (first v second, third v fourth, then a second chance) were misread in every
  simulation, even with true notes on every tie. Without notes, about half of those with single matches
  got a wrong champion or none. README.md only names double elimination. Should it name these?
- **A best-of-three that's won 2-0 is shown as two legs,** as in "won 165-150 on aggregate". Is that
  wording acceptable?
- **A misspelled heading drops its notes in silence.** Under `known-winner`, README.md's example makes
  Peru the champion and lists no note. Should an unknown column that begins with `known` be refused?
- **"Türkiye" and "TÜRKİYE" are two entrants,** and so are "Costa Rica" with a plain space and with a
  no-break one, which look the same in the report. Should each pair be one?
