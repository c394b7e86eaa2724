# brackets

Recovers each tournament's structure from a flat list of dates, entrants and scores. It finds groups,
combines legs and replays into ties, arranges knockout rounds with their byes and placement matches,
and links each entrant from place to place. Missing matches become gaps, and results that fit no
structure are listed as leftovers.

## Running it

    stet build -o tmp/brackets
    tmp/brackets examples/cup.csv                 # for a person
    tmp/brackets --json examples/world-cups.csv   # for a site

The first example ends like this:

      Group 2
                  P  W  D  L  Score  Pts
        1  Iran   1  1  0  0    1-0    3
        2  Ghana  2  1  0  1    1-1    3
        3  Fiji   1  0  0  1    0-1    0
        1962-06-01  Ghana  1-0  Fiji
        1962-06-04  Ghana  0-1  Iran
        (missing)   Fiji   v    Iran

    Semi-finals
      Semi-final 1 (replayed): Chile won
        Chile  <- 1st in Group 1
        Ghana  <- 2nd in Group 2
        1962-06-10  Chile  1-1  Ghana
        1962-06-12  Chile  2-1  Ghana
      Semi-final 2: missing, Iran v ?

    Final
      Final: Chile won
        Iran   <- 1st in Group 2
        Chile  <- winner of Semi-final 1
        1962-06-15  Chile  1-0  Iran

    Leftovers
      1962-06-05  Laos  2-2  Mali  (line 6 fits no group or round)

The input is CSV in UTF-8, from a file or standard input, in any order. Its header names the columns
`date` (as 1962-06-01), `home`, `away`, `home_score` and `away_score`. An optional `tournament` column
keeps apart competitions that overlap, `known_winner` and `known_stage` hold the organizers' notes,
and other columns are ignored.

| Option | Meaning |
|-|-|
| `--json` | Write JSON. |
| `--break-days N` | More than N days without a match ends a tournament. The default is 150. |
| `--win-points N` | A win in a group earns N points, and a draw one. The default is 3. |
| `--away-goals` | Away goals count double in a home-and-away tie that's level on aggregate. |

It exits with 0 even if there are gaps, leftovers or notes that aren't followed. It exits with 1 for
bad rows, which it lists without writing any output, with 2 for a wrong option or a file that it
can't read, and with 3 if the output couldn't be written.

## Away goals

`--away-goals` applies to a tie that's shown as two legs, with both played and each side at home
once. If it's level on aggregate, whoever has more with away goals counted double wins it. Scores and
totals still show the real goals:

    Final (two legs): Chile won on away goals
      Peru   <- winner of Semi-final 1
      Chile  <- winner of Semi-final 2
      1975-05-07  Peru   2-1  Chile
      1975-05-21  Chile  1-0  Peru

- That replaces "went on" for the same side. Not every year used the rule, so a tie stays as it is if
  the other side "went on", or if it's "won, as noted".
- A side that's ahead on aggregate still wins, even if doubling would put the other ahead.
- The rounds aren't read again. Stages, places, missing ties and leftovers are as without the option.
  So away goals don't show which match is the final after two level semi-finals, or name anyone in a
  missing tie, and a semi-final's winner on away goals may be shown playing for third place. Use a
  note to correct the rounds.

## Correcting it with notes

After two level semi-finals, it guesses that the later match is the final. So without its one note,
this file makes Peru the champion:

    date,home,away,home_score,away_score,known_winner
    1980-06-01,Chile,Peru,1,1,Chile
    1980-06-01,Ghana,Togo,0,0,
    1980-06-05,Chile,Ghana,2,0,
    1980-06-06,Peru,Togo,1,0,

With the note, the rest is inferred around it, and Peru v Togo is for third place:

    Semi-finals
      Semi-final 1: Chile won, as noted
        1980-06-01  Chile  1-1  Peru
      Semi-final 2: Ghana went on
        1980-06-01  Ghana  0-0  Togo

    Final
      Final: Chile won
        Chile  <- winner of Semi-final 1
        Ghana  <- winner of Semi-final 2
        1980-06-05  Chile  2-0  Ghana

| Column | Note | Meaning |
|-|-|-|
| `known_winner` | one of the row's entrants | It won the whole tie. This settles a tie that's level or has a gap. |
| `known_stage` | `friendly` | The match is left over, and the rest is read without it. |
| | `knockout` | The match is in a tie of any kind, so it doesn't fill a group's gap. |
| | `final` | Its tie is the Final. |
| | `third place` | Its tie is for third place. If the final's row is lost, the final is shown as missing. |

A blank cell is no note, case and outer spaces don't matter, and anything else makes a bad row. A
note on one row of a tie is enough, and duplicate rows share their notes.

A note isn't followed against a tie's full scores or a rule in NOTES.md that must always hold, or if
another note contradicts it. Except for `friendly`, it isn't followed if that would leave more
matches over. Each note that isn't true of the report is listed under "Notes not followed".

**What notes can't correct:**
- A score, a date or a lost row. If a final's second leg is lost, nothing shows a gap, so the first
  leg counts as full scores and its winner stays.
- Who is in a group, a group's order or its points. No note says that a match belongs to a group.
- Which semi-final lost its play-off, if either could have.
- A bye, or who is named in a missing tie, or which round or lower place a `knockout` match is for.
- A format that isn't recognized, or where a tournament ends. Use `tournament` or `--break-days`.
- A stray friendly, by notes on other rows. A true `final` isn't followed if the friendly would then
  be left over and wasn't before, so note the friendly itself.
- A `knockout` match that leads nowhere, such as one between two outsiders. It's listed.
- A wrong note that fits. `knockout` on a group's last match may be followed, and leave a gap there.

Notes that can each be followed, but not together, are all read as blank, and no side wins by having
more notes. So one wrong note can cancel several right ones. A wrong `final`, for example, can cancel
the winners that are noted for two level semi-finals.

Wrong notes are sorted out by reading a tournament again. That has a limit, of 12 readings for each
step of the search, and 5,000 more divided by the number of matches. So among dozens of wrong notes
in one tournament, a right one may not get its turn. It's then listed, unless it's true anyway.

## The JSON

The top level is `{"tournaments": [...]}`. Stages and places are referred to by their positions in
their own tournament's lists, from 0. What's unknown is `null`.

| Object | Fields |
|-|-|
| tournament | `name`, `first_date`, `last_date`, `stages`, `places`, `links`, `leftovers`, `unfollowed` |
| stage | `name`, `kind` (`groups`, `play_off`, `knockout` or `placement`), `places` in the order to draw them, `byes` |
| place | `id`, `stage`, `name`, `shape`, `matches`, and `next`, the place that a bracket's line leads to |
| shape of `type` `group` | `legs`, `rows` (the table), `gaps` |
| shape of `type` `tie` | `entrants`, `format` (`single`, `replayed`, `two_legs`, `two_legs_and_play_off` or `series`), `totals`, `winner`, `decided_by` (`scores`, `away_goals`, `note`, `later_play` or `unknown`), `gaps` |
| shape of `type` `missing` | `entrants`, `is_pairing_guessed`. This is a gap in a bracket, and has no matches |
| row | `position`, `entrant`, `played`, `won`, `drawn`, `lost`, `scored`, `conceded`, `points` |
| gap | `between`, the two entrants |
| match | `line` in the input, `date`, `home`, `away`, `home_score`, `away_score` |
| link | `entrant`, `from`, `to`, `finish` in the place it left (`winner`, `loser`, `undecided` or `group_position`), `position` |
| leftover | `reason` (`duplicate`, `same_entrant`, `friendly` or `no_structure`), `match` |
| unfollowed | `line`, `column` (`known_winner` or `known_stage`), `value` |

A `placement` stage holds ties, or else groups for those who are out, such as a relegation round.
A link joins places that its entrant really played in, so it passes over a bye or a missing tie.

## Where the results allow two readings

It guesses, by the rules in NOTES.md, where no note says otherwise.

The search for a group's order has a limit on its work, since there can be far too many to try. It
can give up where a large group has lost many matches and plays for every place. In simulated groups
of 10 to 14 with 8 matches lost, it did so about 4 times in 1,000. The reading is then by score
difference. After a placement round of four ties or more that were all level, later ones may be
misnamed or left over.

## How far to trust it

The structure is inferred, so it can be wrong. Swiss systems, double elimination, Page play-offs and
groups that carry results over aren't recognized, and come out as partial structures with leftovers.
Friendlies between a tournament's own entrants can be taken for part of it, so note each as a
`friendly` if you can. If two entrants from one group meet again in a second group stage, a match
that's lost from their first group can blur the two stages. Groups in which not everyone was meant
to meet, as in 1954, are shown with gaps, or may be taken for a knockout.

It has these limits too:
- If a group's match is lost and the same two meet straight after the group, that match is counted
  in the table as a postponed one, unless the group has four or more and two other members had an
  extra meeting on that day or before, and after all of the group's other matches.
- A friendly between two of the groups' members stops another order from being used, which can show
  a false missing final.
- An order that leaves a tie missing isn't used either, so with the final lost and a tie-break in a
  group, a semi-final can be named as the final.
- An order that keeps the winner of a group out of the title's bracket isn't used to explain away a
  missing tie.
- A first knockout tie between two who were level in one group is read as a play-off if no other tie
  has begun, so where the best thirds go on, a played tie can be shown as missing.
- A play-off between two who were level at the top of a group isn't recognized if both play on.
- Nobody plays two rounds on one day, so a final on the day of the semi-finals is shown as missing,
  with its match left over.
- Two rows with the same date and entrants but other scores are read as two legs, so a mistyped copy
  can give the tie to the wrong side.
- Every tournament is taken to have a final, so a qualifying competition's play-offs are named as
  places or lead to a missing final.
- A lost tie can spoil a format with a repechage group.
- Where a round has one real bye, a loser's friendly just before its placement matches can make that
  bye a missing tie.
- After groups, a real bye for someone who has already played a tie is shown as a missing tie against
  "?", if someone who finished as high had to play in that round. It looks just like a lost tie.
- An outsider who plays two friendlies or more can be taken for an entrant. So can one who plays a
  late friendly against a side that only went out in a missing tie.
- A late match for third place is left over as a friendly, if one side's only other match is lost.
  So is a challenge round against a holder who plays no other match, and the challenger is then
  shown as champion. A `known_stage` corrects either.
- A group match that's misdated into the knockout can make played ties show as missing.
- A lone group of three that lost a match of its last leg can look like a shorter group, a
  semi-final and a final, and is then shown so.
- One lost match can drop an entrant from a group of four, soon after a qualifier or beside a group
  of three, and make one of its matches a tie. A group of three that lost one isn't found if its
  first known match is before the group of four beside it begins.
- A group whose pairs each meet five times in a row has matches left over, or an invented final.
- A semi-final that's drawn once at each ground can be read as two legs though it was replayed. The
  other semi-final then gets a missing leg, and may go to its loser. So may a single match that's
  played early, on the days of an earlier round's two legs.
- A semi-final's lost second leg can turn into a bye, or leave the whole knockout over.
- If a final's second leg is lost, the first leg's winner is the champion, and no gap is shown.
- A lost play-off isn't seen if the other semi-final is level, and third place is played for. The
  final and that match can then change places. Nothing in a report says that a champion is a guess.
- A best-of-three that's won 2-0 is shown as two legs, won on aggregate.
- A qualifying tie is left over if its second leg is after another group's first match.
- With a `third place` note, one entrant can be shown both losing in a round and with a bye in it.

The file itself can mislead it:
- Cups that are no more than 150 days apart are read as one, and so are cups that overlap, even with
  no entrant in common. Hundreds of those are slow too. Use `tournament` or `--break-days`.
- One `--win-points` covers the whole file. Where it isn't what the organizers gave, the bracket and
  the champion can be wrong, as well as the table.
- A misspelled heading, such as `known-winner`, is ignored with all of its notes.
- Two stray quotes can join two rows into one, which loses a match with no warning.
- "Türkiye" and "TÜRKİYE" are two entrants, and so is a name with a plain space and a no-break one.

**Proved,** for any list of matches on which the program finishes. The proofs show that the report
keeps every match, and that its tables, totals and links agree with those matches. They don't show
that it found the true rounds or the true champion.
- Every match is in the report exactly once, in a place (a group or a tie) or among the leftovers,
  with its date, entrants and score unchanged. No match is invented. Each place is in one stage.
- A missing tie has no matches, so no link leads into it or out of it.
- A table has one row for each entrant, counted from the matches that are listed in that group. It's
  in order of points, and those who share a position have the same points.
- In a group, every two entrants meet once for each leg, counting the gaps. That no two have too many
  matches is checked on every call.
- A tie's totals are those of its listed matches, and any winner is one of its two entrants.
- In a tie with no gap, whoever is ahead wins: on aggregate over one or two matches, and by wins over
  more. No other tie is said to be won by its scores.
- A tie has a gap only if it has a single match, or if it's given to the side that's behind. So the
  proofs do let that side win, with a match shown as missing.
- With `--away-goals`, a level tie that's shown as two legs, one at each side's home, goes to whoever
  scored more away, unless it's "won, as noted" or the other side "went on". No other tie is won on
  away goals, and none is without the option.
- Within a tournament, `--away-goals` changes no stage, leftover, match or total. It only names a
  winner for a tie that had none, or turns "went on" into "won on away goals" for the same side.
- A link names an entrant who played in both places, and finished in the first on an earlier day than
  it began in the second. It skips no place that the entrant began on a day in between. Its `finish`
  and `position` are what the first place says of that entrant.
- Whoever goes straight from one place to the next in a tournament has a link, if the dates make that
  order clear. They don't if it played in both on one day, or began a third place on the same day as
  either.
- A note is listed as not followed exactly when it isn't true of the report. A `known_winner` is true
  if that entrant won the row's tie, or for a row that's in no tie, the match itself. A duplicate row
  counts as the row that it repeats.

The claims are `away_goals_move_nothing` and those on `recover`, in src/recovery.stet. Their terms are
in src/promises.stet and src/links.stet.

**Checked on every call,** so that a mistake in the inference would stop the program with exit code
101, before it wrote anything:
- A tie has a match, and its matches are all between its two entrants, who differ.
- A group's matches are each between two of its entrants, and no two meet more often than it has
  legs.
- Indexes and sums are in range.

**Only tested,** and REVIEWS.md has inputs on which some of these fail:
- That the structure is the true one, including which tie is the final. A report that left every
  match over would meet the claims above. The tests use simulated cups and groups, with a match lost
  or a friendly added too, and the first four World Cups. Other simulated ones have a second group
  stage or a placement group, send on the best third-placed entrants, give byes, or play for every
  place, with level entrants ranked at random and many shoot-outs. Others have rounds that differ in
  their legs, best-of-three ties, a lone group of three, or groups of three and four side by side.
- That a complete cup gets no invented leg that sends a loser on, and that a beaten side's late
  friendly changes nothing else.
- That a match in a group's table is the group's own, and not a later one between the same two.
- That a gap is for a match that was really played, that a leftover's reason is right, and where one
  tournament ends and the next begins.
- That a side which "went on" really did, and that one which "won, as noted" has such a note.
- That the bracket fits together: that a tie's winner, and not its loser, is in the next round, who is
  named in a missing tie, the byes, and a place's `next`.
- A tie's `format`, the order of entrants who are level on points, and that no link is listed twice.
- That `--away-goals` doesn't change where tournaments begin and end.
- Which notes are followed. A report that followed none, and listed the untrue ones, would meet the
  claims above. So it's only tested that true notes are followed, that no note leaves more matches
  over or opens a gap to overturn a score, and that the list is in order, with no repeats.
- That no leftover fits a missing tie, on random and damaged results. That check is itself tested,
  by hiding each tie of a simulated bracket.
- That the order of the rows doesn't matter, to the structure or to which notes are followed.
- Reading the CSV, and writing the report as text or JSON.
- That it finishes without a crash, and in good time. test/large.sh allows 20 seconds of processor
  time for each of its inputs, of up to 150,000 rows, and none needs more than about three.

Decades of friendlies with no break are the slowest input: 45,000 rows take about 1 second among 200
entrants, and about 10 among 20 to 50. A group that has lost too many matches to be recognized is
slow too, at 7 seconds for two legs among 100 with three in ten lost. So is a side that loses a match
which is left over, and then beats one newcomer a week, since each could be a late friendly: 500 of
them take a second, and 2,000 take 40.

True notes on every row add little time. A tournament is read twice or more if it has a noted winner
and also a leftover or a tie with a gap, or if a note corrects its stages. Wrong notes are slower:
with random ones on every row, 500 tournaments of 63 matches take 10 seconds in place of 0.2, and
500 of 144 matches that play for every place take a minute and a half.
