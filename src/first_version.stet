// Reads the plans that were saved before a fired firing kept its own days to fire.
import json { Json }
import time { Date }
import ./kiln { Kiln }
import ./measures { Celsius }
import ./records { Entry, FiringId, Records }
import ./rows { PieceId }
import ./work { DaysTaken, Firing, Kind }

pub data FiringV1 { kind: Kind, temperature: Celsius, date: Date, is_fired: Bool = false }

pub data RecordsV1 {
  kiln: Kiln,
  pieces: Map<PieceId, Entry> = Map(),
  firings: Map<FiringId, FiringV1> = Map(),
  last_piece: Size = 0,
  last_firing: Size = 0,
}

pub RecordsV1 is Json

// A fired firing keeps the days to fire that the plan was saved with.
pub fn RecordsV1.upgraded(take self) -> Records {
  var firings = Map<FiringId, Firing>()
  for id, saved in @firings {
    FiringV1 { kind, temperature, date, is_fired } = saved
    days_taken: DaysTaken? = if is_fired { @kiln.firing_days } else { none }
    firings[id] = Firing { kind, temperature, date, is_fired, days_taken }
  }

  Records {
    kiln: @kiln,
    pieces: @pieces,
    firings,
    last_piece: @last_piece,
    last_firing: @last_firing,
  }
}
