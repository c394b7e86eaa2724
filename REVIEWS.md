# Reviews

## 2027-01-09, at 3d173b6

**Tried,** on the built program: real tournaments (the World Cups of 1958 and 1982, Euro 1968 and
three Copas América); about 1,300 simulated formats, whole, on uneven dates, with a row lost, with a
friendly and with true notes; 400,000 random or damaged inputs, some with wrong notes, and a quarter
of them shuffled too; odd CSV and options; and Swiss events, league seasons and damaged cups of up to
73,000 rows. Nothing crashed, no answer depended on the rows' order, and none took over 5 seconds.

Each input below has the header `date,home,away,home_score,away_score`, and needs no option. Each run
exits with 0.

### Bug 1. In a complete cup, both semi-finals go to the losers, and the wrong side is champion

    1980-06-01,Chile,Peru,4,0
    1980-06-01,Ghana,Togo,2,0
    1980-06-04,Chile,Ghana,2,0
    1980-06-07,Peru,Togo,1,0
    1980-06-08,Ghana,Chile,0,1

**Right:** Chile and Ghana win the semi-finals, Chile wins the two-leg final, and Peru is third. That
explains every row with no gap. No semi-final has two legs, and no loser plays on in a winner's place,
so NOTES.md gives no ground for a gap.

**Did:** each semi-final gets an invented missing leg, with "Peru went on" and "Togo went on". Then
"Final: Peru won", and Chile v Ghana is for third place. It's the same after quarter-finals or groups,
or with two legs for third place. It's right if the final's first leg is a day later.

### Bug 2. One later friendly by a level tie's loser takes the title from the champion

    1980-06-01,Chile,Peru,1,1
    1980-06-02,Ghana,Togo,2,0
    1980-06-06,Chile,Ghana,2,0
    1980-07-20,Peru,Laos,0,1

**Right:** as without the last row, "Chile went on" and "Final: Chile won", with Peru v Laos left
over. README.md only warns of friendlies between entrants, and of outsiders who play two or more.

**Did:** "Peru went on", "Semi-final 2: missing, Laos v Ghana" and "Final: Laos won". The real final
is for third place, and the real second semi-final is left over.

The friendly does harm even where it's left over, though NOTES.md says that a leftover doesn't show
who played on. Here the played final is shown as missing, against rule 7:

    1980-06-01,Iran,Chile,1,2
    1980-06-01,Fiji,Ghana,0,1
    1980-06-04,Chile,Iran,3,1
    1980-06-04,Ghana,Fiji,1,1
    1980-06-10,Chile,Peru,0,0
    1980-06-11,Ghana,Togo,2,1
    1980-06-13,Peru,Chile,1,1
    1980-06-14,Togo,Ghana,0,1
    1980-06-19,Chile,Ghana,2,0
    1980-06-22,Ghana,Chile,0,1
    1980-07-20,Peru,Laos,1,0

**Right:** Chile wins the final, and only Peru v Laos is left over. **Did:** "Final: missing, Peru v
Ghana", with both legs of the final left over beside the friendly.

In simulated cups with no groups, one such match by a random entrant, 30 days after the final, spoiled
124 of 2,156 that were right without it.

### Bug 3. One later friendly overturns a tie's full scores, and even its noted winner

    1950-06-01,Chile,Peru,2,0
    1950-06-01,Ghana,Togo,2,0
    1950-06-01,Iran,Fiji,2,0
    1950-06-04,Peru,Chile,1,0
    1950-06-04,Togo,Ghana,0,0
    1950-06-04,Fiji,Iran,0,0
    1950-06-10,Chile,Ghana,1,0
    1950-06-14,Ghana,Iran,1,0
    1950-06-18,Chile,Iran,1,0
    1950-07-20,Peru,Laos,1,0

**Right:** as without the last row, three qualifying ties and then a group that Chile wins, with Peru
v Laos left over. Chile beat Peru 2-1 over both legs and played on, so rule 5 makes Chile the winner.

**Did:** "Peru went on" by an invented missing play-off, two missing semi-finals, "Final: Peru won",
and the real final group as "Placement groups". With `known_winner` Chile on Peru 1-0 Chile, the report
is the same, and that true note is listed as not followed.

### Bug 4. A missing final names a side that's shown losing its semi-final

    1980-06-01,Chile,Peru,2,0
    1980-06-02,Ghana,Togo,3,2
    1980-06-04,Peru,Chile,2,1
    1980-06-05,Togo,Ghana,1,4
    1980-06-09,Togo,Peru,0,1
    1980-07-09,Peru,Laos,1,0

**Right:** as without the last row, a missing final between Chile and Ghana, and Peru third.

**Did:** "Chile won 3-2 on aggregate" against Peru, and then "Final: missing, Peru v Ghana". The match
for third place is left over.

### Bug 5. With a note, one entrant both loses in a round and has a bye in it

This one's header ends with `,known_stage`.

    1980-06-01,Peru,Chile,1,2,knockout
    1980-06-05,Chile,Ghana,2,1,
    1980-06-09,Peru,Ghana,2,1,third place

**Right:** any report that agrees with itself, listing a note as not followed if need be.

**Did:** Peru loses the quarter-final, is also in that round's "Byes: Peru, Ghana", and is named in a
missing semi-final. No note is listed. I only met this in random inputs with notes.

### For the owner to decide

These follow README.md or NOTES.md, but each can mislead a site's readers. I saw each of them.
- **Two cups less than 150 days apart are read as one.** Cups in June and October among the same four
  came out as one group with no final. Should the default break be shorter?
- **A mistyped copy of a final** (1-0, and 1-3 on the same day) is read as two legs, and changes the
  champion. Should two results on one day be flagged?
- **A two-leg final with its second leg lost** goes to the first leg's winner with no gap, even after
  two-leg semi-finals, and `known_winner` can't correct it. Should it?
- **With the final lost, the semi-finals can become "Final" and "Third place",** where entrants were
  level in the groups, even with both noted as `knockout`. A champion is then named who may not be one.
- **After two level semi-finals, the later match is the final,** even where `--away-goals` would give
  both semi-finals to the other two. Nothing in the report says that the champion is a guess.
- **If a group's match is lost and the same two play the final,** the final is counted in the table,
  and the report has no final and no gap.
- **A qualifying tie is left over** if its second leg is after another group's first match, though its
  winner hasn't begun its own group. Should it still be a qualifier?
- **Two stray quotes in an ignored column,** one opening a cell and one ending the next row, make the
  two rows one. That's valid CSV, but a match is lost with no warning. Should a cell over two lines be
  refused?
