#!/bin/sh
# Runs the built program on large inputs, and checks that each match comes out exactly once, and
# in good time.
set -eu

# The most seconds of processor time that one input may take. None needs more than about three.
cpu_seconds=20

# Writes CSV from an awk program that calls play(day, home, away, home_score, away_score), with a
# known winner and stage after those if it has any. Further arguments are options for the program.
generate() {
  awk 'function play(day, home, away, home_score, away_score, winner, stage) {
      printf "%04d-%02d-%02d,%s,%s,%d,%d,%s,%s\n", 1000 + int(day / 336), 1 + int(day % 336 / 28),
        1 + day % 28, home, away, home_score, away_score, winner, stage
    }
    BEGIN {
      srand(1); print "date,home,away,home_score,away_score,known_winner,known_stage"; '"$1"'
    }' > in.csv
  recipe=$1
  shift
  (ulimit -t "$cpu_seconds"; exec "$PROGRAM" --json "$@" in.csv > out.json) ||
    { echo "it failed, or took over $cpu_seconds seconds, on: $recipe"; exit 1; }
  seq 2 "$(wc -l < in.csv)" > expected
  grep -B1 '^ *"date":' out.json | sed -n 's/^ *"line": \([0-9]*\),$/\1/p' |
    sort -n | cmp - expected
}

expect_count() {
  count=$(grep -cF -- "$1" out.json || true)
  [ "$count" = "$2" ] || { echo "expected $2 of $1, but got $count"; exit 1; }
}

# 500 yearly tournaments, each with eight groups of four and a knockout of sixteen
generate 'for (year = 0; year < 500; year++) {
  day = 336 * year
  for (turn = 0; turn < 4; turn++) for (group = 0; group < 8; group++) for (a = 0; a < 4; a++) {
    b = (turn - a + 4) % 4
    if (a < b) play(day + turn, 8 * a + group, 8 * b + group, 1, 0)
  }
  for (size = 16; size > 1; size /= 2) {
    day += 5
    for (a = 0; a < size / 2; a++) play(day, a, size - 1 - a, 2, 1)
  }
}'
expect_count '"type": "group"' 4000
expect_count '"type": "tie"' 7500
expect_count '"finish"' 15000
expect_count '"reason"' 0

# A cup with 32,768 entrants
generate 'for (size = 32768; size > 1; size /= 2) {
  day += 5
  for (a = 0; a < size / 2; a++) play(day, a, size - 1 - a, 2, 1)
}'
expect_count '"type": "tie"' 32767

# A ladder of 3,000 challengers
generate 'for (day = 1; day <= 3000; day++) play(day, 0, day, 1, 0)'
expect_count '"type": "tie"' 3000

# The same with a week between them, so that any could be a late friendly, and some of them drawn
generate 'for (week = 1; week <= 3000; week++) play(7 * week, 0, week, 1, week % 2)'
expect_count '"type": "tie"' 3000

# A cup of four, and 30,000 late friendlies by a side that lost in it
generate 'play(0, "a", "b", 1, 1); play(1, "c", "d", 2, 0); play(5, "a", "c", 2, 0)
for (week = 2; week <= 30001; week++) play(7 * week, "b", week, 1, 0)'
expect_count '"type": "tie"' 3
expect_count '"reason"' 30000

# Decades of friendlies with no break
generate 'for (i = 0; i < 30000; i++) {
  play(int(i / 2), int(rand() * 200), int(rand() * 200), int(rand() * 4), int(rand() * 4))
}'

# So many friendlies that nearly everyone meets, as they would in one huge group
for entrants in 100 200; do
  generate 'n = '"$entrants"'; for (i = 0; i < 45000; i++) {
    play(int(i / 3), int(rand() * n), int(rand() * n), int(rand() * 4), int(rand() * 4))
  }'
done

# Friendlies among five, which make thousands of group stages
generate 'for (i = 0; i < 150000; i++) {
  play(int(i / 3), int(rand() * 5), int(rand() * 5), int(rand() * 4), int(rand() * 4))
}'

# A true group of 200, with a tenth of its matches lost
generate 'for (day = 0; day < 200; day++) for (a = 0; a < 200; a++) {
  b = (day - a + 200) % 200
  if (a < b && (day == 0 || rand() >= 0.1)) play(day, a, b, int(rand() * 4), int(rand() * 4))
}'
expect_count '"type": "group"' 1
expect_count '"reason"' 0

# 500 yearly tournaments of two groups of twelve, all drawn, with a match for every place. In every
# other year a friendly leaves no order that explains them all, so the search has to give up.
generate 'for (year = 0; year < 500; year++) {
  day = 336 * year
  for (turn = 0; turn < 12; turn++) for (group = 0; group < 2; group++) for (a = 0; a < 12; a++) {
    b = (turn - a + 12) % 12
    if (a < b) play(day + turn, 2 * a + group, 2 * b + group, 0, 0)
  }
  for (a = 0; a < 12; a++) play(day + 30 - a, 2 * a, 2 * (a * 5 % 12) + 1, 1, 0)
  if (year % 2) play(day + 40, 22, 11, 1, 0)
}'
expect_count '"name": "23rd place"' 500

# 1,024 groups, all drawn, whose winners play for the title and the rest for every other place
generate 'for (turn = 0; turn < 4; turn++) for (group = 0; group < 1024; group++) {
  for (a = 0; a < 4; a++) {
    b = (turn - a + 4) % 4
    if (a < b) play(turn, 1024 * a + group, 1024 * b + group, 0, 0)
  }
}
day = 5
for (size = 1024; size > 1; size /= 2) {
  day += 5
  for (first = 0; first < 4096; first += size) for (a = 0; a < size / 2; a++) {
    play(day + (first == 0), first + a, first + size - 1 - a, 2, 1)
  }
}'
expect_count '"type": "tie"' 20480
expect_count '"type": "missing"' 0

# The 500 yearly tournaments again, with true notes on every row, and every tie level
generate 'for (year = 0; year < 500; year++) {
  day = 336 * year
  for (turn = 0; turn < 4; turn++) for (group = 0; group < 8; group++) for (a = 0; a < 4; a++) {
    b = (turn - a + 4) % 4
    if (a < b) play(day + turn, 8 * a + group, 8 * b + group, 1, 0, 8 * a + group)
  }
  for (size = 16; size > 1; size /= 2) {
    day += 5
    for (a = 0; a < size / 2; a++) {
      play(day, a, size - 1 - a, 1, 1, a, size == 2 ? "final" : "knockout")
    }
  }
}'
expect_count '"decided_by": "note"' 7500
expect_count '"unfollowed": []' 500

# The cup of 32,768 again, likewise
generate 'for (size = 32768; size > 1; size /= 2) {
  day += 5
  for (a = 0; a < size / 2; a++) {
    play(day, a, size - 1 - a, 1, 1, a, size == 2 ? "final" : "knockout")
  }
}'
expect_count '"decided_by": "note"' 32767
expect_count '"unfollowed": []' 1

# A cup of 4,096 with every tie level, and a note for the loser in a third of the first round
generate 'for (size = 4096; size > 1; size /= 2) {
  day += 5
  for (a = 0; a < size / 2; a++) {
    winner = size == 4096 && a % 3 == 0 ? size - 1 - a : a
    play(day, a, size - 1 - a, 1, 1, winner, size == 2 ? "final" : "knockout")
  }
}'
expect_count '"decided_by": "note"' 3412
expect_count '"column": "known_winner"' 683
expect_count '"reason"' 0

# The cup of 32,768 over two legs, with every tie level and won on away goals
generate 'for (size = 32768; size > 1; size /= 2) {
  day += 10
  for (a = 0; a < size / 2; a++) {
    play(day, a, size - 1 - a, 1, 0)
    play(day + 5, size - 1 - a, a, 2, 1)
  }
}' --away-goals
expect_count '"decided_by": "away_goals"' 32767
expect_count '"finish": "winner"' 32766
