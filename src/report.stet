// What the command finds. The JSON output is these types, written as they are.
import json { Json }
import time
import ./matches { Match }

pub data Report { tournaments: List<Tournament> }

pub Report is Json { writes_null = true }

pub data Tournament {
  name: Text,
  first_date: time.Date,
  last_date: time.Date,
  leftovers: List<Leftover>,
}

pub data Leftover { reason: Reason, played: Match }

pub Leftover is Json { played as "match" }

pub table Reason | explanation: Str {
  duplicate      | "repeats another row"
  same_entrant   | "has one entrant on both sides"
  no_structure   | "fits no group or round"
}
