# brackets

This command is for a competition's organizers, whose old results are stored only as dates, entrants
and scores. It works out each tournament's groups, ties, rounds and byes, and where each entrant
came from, so that a site can draw the tables and brackets. Missing matches are shown as gaps, and
results that fit no structure are listed as leftovers.

The structure is inferred, so it can be wrong, and nothing in a report says that a champion is a
guess. Read [Limits](#limits) before you publish one.

## Running it

    stet build -o tmp/brackets
    tmp/brackets examples/cup.csv

That file has these results:

    date,home,away,home_score,away_score
    1962-06-01,Chile,Peru,2,0
    1962-06-01,Ghana,Fiji,1,0
    1962-06-04,Chile,Cuba,1,1
    1962-06-04,Ghana,Iran,0,1
    1962-06-05,Laos,Mali,2,2
    1962-06-07,Peru,Cuba,0,1
    1962-06-10,Chile,Ghana,1,1
    1962-06-12,Chile,Ghana,2,1
    1962-06-15,Chile,Iran,1,0

The command writes:

    == Tournament 1962 (1962-06-01 to 1962-06-15) ==

    Group stage
      Group 1
                  P  W  D  L  Score  Pts
        1  Chile  2  1  1  0    3-1    4
        2  Cuba   2  1  1  0    2-1    4
        3  Peru   2  0  0  2    0-3    0
        1962-06-01  Chile  2-0  Peru
        1962-06-04  Chile  1-1  Cuba
        1962-06-07  Peru   0-1  Cuba
      Group 2
                  P  W  D  L  Score  Pts
        1  Iran   1  1  0  0    1-0    3
        2  Ghana  2  1  0  1    1-1    3
        3  Fiji   1  0  0  1    0-1    0
        1962-06-01  Ghana  1-0  Fiji
        1962-06-04  Ghana  0-1  Iran
        (missing)   Fiji   v    Iran

    Semi-finals
      Semi-final 1 (replayed): Chile won
        Chile  <- 1st in Group 1
        Ghana  <- 2nd in Group 2
        1962-06-10  Chile  1-1  Ghana
        1962-06-12  Chile  2-1  Ghana
      Semi-final 2: missing, Iran v ?

    Final
      Final: Chile won
        Iran   <- 1st in Group 2
        Chile  <- winner of Semi-final 1
        1962-06-15  Chile  1-0  Iran

    Leftovers
      1962-06-05  Laos  2-2  Mali  (line 6 fits no group or round)

The input is CSV in UTF-8, from a file or standard input, with one match on each row in any order.
It needs those five columns. An optional `tournament` column keeps apart competitions that overlap,
`known_winner` and `known_stage` hold the organizers' notes, and other columns are ignored.

| Option | Meaning |
|-|-|
| `--json` | Write JSON, for a site to draw from. |
| `--break-days N` | More than N days without a match ends a tournament. The default is 150. |
| `--win-points N` | A win in a group earns N points, and a draw one. The default is 3. |
| `--away-goals` | Away goals count double in a tie that's level on aggregate. |

`--away-goals` applies to a tie that's shown as two legs, with both played and each side at home
once. It replaces "went on" for the same side, but never overrules a lead on aggregate, a noted
winner or the other side's going on. The rounds aren't read again, so away goals never choose the
final or name anyone in a missing tie, and a semi-final's winner may be shown playing for third
place.

The command exits with 0 even if there are gaps, leftovers or notes that aren't followed. It exits
with 1 for bad rows, which it lists without writing any output, with 2 for a wrong option or a file
that it can't read, and with 3 if the output couldn't be written.

## Correcting it with notes

Where it guesses wrong, put what you know in a row's notes, and the rest is inferred around them.

| Column | Note | Meaning |
|-|-|-|
| `known_winner` | one of the row's entrants | It won the whole tie. This settles a tie that's level or has a gap. |
| `known_stage` | `friendly` | The match is left over, and the rest is read without it. |
| | `knockout` | The match is in a tie of any kind, so it doesn't fill a group's gap. |
| | `final` | Its tie is the Final. |
| | `third place` | Its tie is for third place. If the final's row is lost, the final is shown as missing. |

A blank cell is no note, case and outer spaces don't matter, and anything else makes a bad row. A
note on one row of a tie is enough, and duplicate rows share their notes.

A note is read as blank if it goes against a tie's full scores or a rule in NOTES.md that must
always hold. So is one that would leave more matches over, with two exceptions. One is `friendly`.
The other is a note that shows a side to be beaten, so that its later match against a newcomer
becomes a late friendly. Notes that contradict each other, or can't be followed together, are all
read as blank, however many each side has. Each note that isn't true of the report is listed under
"Notes not followed".

## The JSON

The top level is `{"tournaments": [...]}`. Stages and places are referred to by their positions in
their own tournament's lists, from 0. What's unknown is `null`.

| Object | Fields |
|-|-|
| tournament | `name`, `first_date`, `last_date`, `stages`, `places`, `links`, `leftovers`, `unfollowed` |
| stage | `name`, `kind` (`groups`, `play_off`, `knockout` or `placement`), `places` in the order to draw them, `byes` |
| place | `id`, `stage`, `name`, `shape`, `matches`, and `next`, the place that a bracket's line leads to |
| shape of `type` `group` | `legs`, `rows` (the table), `gaps` |
| shape of `type` `tie` | `entrants`, `format` (`single`, `replayed`, `two_legs`, `two_legs_and_play_off` or `series`), `totals`, `winner`, `decided_by` (`scores`, `away_goals`, `note`, `later_play` or `unknown`), `gaps` |
| shape of `type` `missing` | `entrants`, `is_pairing_guessed`. This is a gap in a bracket, and has no matches |
| row | `position`, `entrant`, `played`, `won`, `drawn`, `lost`, `scored`, `conceded`, `points` |
| gap | `between`, the two entrants |
| match | `line` in the input, `date`, `home`, `away`, `home_score`, `away_score` |
| link | `entrant`, `from`, `to`, `finish` in the place it left (`winner`, `loser`, `undecided` or `group_position`), `position` |
| leftover | `reason` (`duplicate`, `same_entrant`, `friendly` or `no_structure`), `match` |
| unfollowed | `line`, `column` (`known_winner` or `known_stage`), `value` |

A `placement` stage holds ties, or else groups for those who are out, such as a relegation round.
A link joins places that its entrant really played in, so it passes over a bye or a missing tie.

## Limits

### Those that can give a wrong champion, or none

**It may have to guess which match is the final.** Note the true one as `final`.
- After two level semi-finals, it takes the later match, whoever away goals favor.
- If a group's match is lost and the same two meet straight after the group, that usually counts in
  the table. A final can vanish that way, with no gap.
- A challenge round against a holder who plays no other match can be left over as a friendly, and so
  can a final against an entrant who only had byes.
- A replayed semi-final that's drawn once at each ground can be read as two legs. The other then
  gets a missing leg, and may go to its loser. So may a single match that's played on the days of an
  earlier round's two legs.

**A friendly can be taken for part of the tournament.** Note the friendly itself, since notes on
other rows may not be followed.
- One between two entrants can be given a place. Between two members of the groups, it can also
  cause a false missing final.
- An outsider can be taken for an entrant if it plays two friendlies or more, or a late one against
  a side that only went out in a missing tie.
- A loser's friendly, just before its placement matches, can make a round's one real bye a missing
  tie.

**A lost or mistyped row can change the rounds.** Find or mend the row, since notes seldom help.
- If a final's second leg is lost, the first leg's winner is the champion, with no gap.
- A semi-final's lost second leg can turn into a bye, or leave the whole knockout over.
- A semi-final's lost play-off can make the final and the match for third place change places, if
  the other semi-final is level or could have lost one too.
- If the final is lost and entrants were level in a group, the semi-finals can be shown as the final
  and the match for third place.
- A lone group of three that lost a match of its last leg can be shown as a shorter group, a
  semi-final and a final.
- A copy of a row with other scores is read as a second leg, and can give the tie to the wrong side.
- Nobody plays two rounds on one day, so a final that's dated with the semi-finals leaves matches
  over, and may be shown as missing. A group match that's misdated into the knockout can make played
  ties missing too.

**The file or the options can mislead it, with no warning.** Check the headings, names and quotes,
give each cup a `tournament` label, and run years with different points separately.
- Cups that overlap, or are no more than `--break-days` apart, are read as one, even with no entrant
  in common.
- One `--win-points` covers the whole file. The wrong value can change the bracket as well as the
  table.
- A misspelled heading, such as `known-winner`, is ignored with all of its notes.
- Two stray quotes can join two rows into one, which loses a match.
- "Türkiye" and "TÜRKİYE" are two entrants, and so is a name with a plain space and a no-break one.

**Some formats aren't recognized.** No note corrects these, so draw them by hand.
- Swiss systems, double elimination, Page play-offs and groups that carry results over come out as
  partial structures with leftovers.
- Groups in which not everyone was meant to meet, as in 1954, get gaps or are taken for a knockout.
- A group whose pairs each meet five times in a row has matches left over, or an invented final.
- Every tournament that ends with ties is taken to have a final, so a qualifying competition's
  play-offs are named as places or lead to a missing final.

### Those that mostly affect the earlier rounds and the lower places

**A lost row can spoil a group or a placement match.** Find the row if you can.
- One lost match can drop an entrant from a group of four, soon after a qualifier or beside a group
  of three, and make one of its matches a tie. A group of three that lost one isn't found if its
  first known match is before the group of four beside it begins.
- It can blur two group stages, if two from one group meet again in the second, and a lost tie can
  spoil a format with a repechage group.
- If a large group has lost many matches and plays for every place, the search for its order can
  give up, and go by score difference. It did for about 4 in 1,000 simulated groups of 10 to 14 with
  8 matches lost.
- A late match for third place is left over if one side's only other match is lost. A `third place`
  note corrects that.

**Some complete results are drawn wrongly.** Correct these by hand.
- A first knockout tie between two who were level in one group is read as a play-off if no other tie
  has begun, so where the best thirds go on, a played tie can be shown as missing. A true play-off
  isn't recognized if both sides play on.
- After groups, a real bye for someone who has already played a tie is shown as a missing tie, if
  someone who finished as high had to play in that round.
- A qualifying tie is left over if its second leg is after another group's first match.
- After a placement round of four ties or more that were all level, later ones may be misnamed or
  left over.
- A best-of-three that's won 2-0 is shown as two legs, won on aggregate.

### What notes can't do

Use few notes, only where you're sure, and read the list of those that weren't followed.
- No note changes a score, a date, a group's members, order or points, a bye, a name in a missing
  tie or where a tournament ends. None says which round or lower place a `knockout` match is for, or
  places one that leads nowhere.
- A wrong note that fits may be followed, such as `knockout` on a group's last match.
- One wrong note can cancel several right ones. Among dozens of wrong ones, a right one may not be
  tried, since each step of the search has only 12 readings, and 5,000 more divided by the number of
  matches.
- With a `third place` note, one entrant can be shown both losing in a round and with a bye in it.

### Slow inputs

Five hundred ordinary tournaments take well under a second. These take far longer, so label the
tournaments, and take out stray friendlies and doubtful notes.

| Input | Seconds |
|-|-|
| A group of 100 over two legs, with three matches in ten lost | 7 |
| 45,000 friendlies with no break, among 20 to 50 entrants | 10 |
| A side that loses a match which is left over, and then beats 2,000 newcomers a week apart | 40 |
| 500 tournaments of 144 matches, with random notes on every row | 90 |
| 500 cups of 16 matches that overlap, with no labels | 100 |

## What is proved, and what is only tested

**These are proved,** for any list of matches on which the program finishes. They show that the
report agrees with the matches, and not that it found the true rounds or the true champion.
- Every match is in the report exactly once, in a place (a group or a tie) or among the leftovers,
  with its date, entrants and score unchanged. No match is invented. Each place is in one stage.
- A missing tie has no matches, so no link leads into it or out of it.
- A table has one row for each entrant, counted from the matches that are listed in that group. It's
  in order of points, and those who share a position have the same points.
- In a group, every two entrants meet once for each leg, counting the gaps. That no two have too
  many matches is checked on every call.
- A tie's totals are those of its listed matches, and any winner is one of its two entrants.
- In a tie with no gap, whoever is ahead wins: on aggregate over one or two matches, and by wins
  over more. No other tie is said to be won by its scores.
- A tie has a gap only if it has a single match, or if it's given to the side that's behind. So the
  proofs do let that side win, with a match shown as missing.
- With `--away-goals`, a level tie that's shown as two legs, one at each side's home, goes to
  whoever scored more away, unless it's "won, as noted" or the other side "went on". No other tie is
  won on away goals, and none is without the option.
- Within a tournament, `--away-goals` changes no stage, leftover, match or total. It only names a
  winner for a tie that had none, or turns "went on" into "won on away goals" for the same side.
- A link names an entrant who played in both places, and finished in the first on an earlier day
  than it began in the second. It skips no place that the entrant began on a day in between. Its
  `finish` and `position` are what the first place says of that entrant.
- Whoever goes straight from one place to the next in a tournament has a link, if the dates make
  that order clear. They don't if it played in both on one day, or began a third place on the same
  day as either.
- A note is listed as not followed exactly when it isn't true of the report. A `known_winner` is
  true if that entrant won the row's tie, or for a row that's in no tie, the match itself. A
  duplicate row counts as the row that it repeats.

The claims are `away_goals_move_nothing` and those on `recover`, in src/recovery.stet. Their terms
are in src/promises.stet and src/links.stet.

**These are checked on every call,** so a mistake in the inference would stop the program with exit
code 101, before it wrote anything.
- A tie has a match, and its matches are all between its two entrants, who differ.
- A group's matches are each between two of its entrants, and no two meet more often than it has
  legs.
- Indexes and sums are in range.

**Everything else is only tested,** and the limits above say where it's known to fail.
- A report that left every match over would meet the claims, so the true structure is only tested.
  That covers which tie is the final, which matches are a group's own, whether a gap was really
  played, who "went on", and how the bracket fits together, with its byes and missing ties. The
  tests use the first four World Cups, and many simulated formats with matches lost or friendlies
  added.
- A report that followed no note would meet them too. Tests check that true notes are followed, that
  "won, as noted" has such a note, and that no note opens a gap to overturn a score. They also check
  that notes leave more matches over only as friendlies, or where they change whether a late match's
  side is shown beaten.
- Tests check that the order of the rows doesn't matter, that no leftover fits a missing tie, that a
  complete cup gets no invented leg that sends a loser on, and that a beaten side's late friendly
  changes nothing else.
- Tests cover where tournaments begin and end, with or without `--away-goals`, a tie's `format`, a
  leftover's reason, the order of level entrants and of unfollowed notes, and that no link or note
  is listed twice.
- Reading the CSV, writing the report, and finishing in good time without a crash are tested too.
  test/large.sh allows 20 seconds of processor time for each of its inputs, of up to 150,000 rows.

## Working on it

NOTES.md has the rules that must always hold, and those by which the program guesses. Begin reading
the code at src/inference.stet. To check a change, run `stet prove --thorough`, and then
`stet test --thorough --scripts`.
