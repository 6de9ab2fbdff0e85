// The pits as the meeting found them, and what each is worth.
import ./earthwork { CubicMetres }
import ./money { Amount }
import ./problems { Problem }
import ./records { Finding, Pit, PitId, Schedule }

pub data ValuedPit { pit: Pit, volume: CubicMetres, rate: Amount, value: Amount }

// Returns the recorded pits and then the missed ones, with the findings applied in order.
pub fn corrected(recorded: [Pit], findings: [Finding]) -> List<Pit> {
  var pits = Map<PitId, Pit>()
  for pit in recorded { add(edit pits, pit) }

  for finding in findings {
    match finding {
      :missed_pit(pit) => add(edit pits, pit)
      :measurement(found) => {
        edit pit = pits.get(found.pit) else fail Problem.unknown_pit(found.pit)
        pit.length = found.length else pit.length
        pit.width = found.width else pit.width
        pit.depth = found.depth else pit.depth
      }
      :soil(found) => {
        edit pit = pits.get(found.pit) else fail Problem.unknown_pit(found.pit)
        pit.soil = found.soil
      }
      :attendance(_) | :false_name(_) => {}
    }
  }

  pits.values()
}

fn add(edit pits: Map<PitId, Pit>, take pit: Pit) {
  if pits.has(pit.id) { fail Problem.repeated_pit(pit.id) }
  pits[pit.id] = pit
}

pub fn valued(pit: Pit, schedule: Schedule) -> ValuedPit {
  rate = schedule.soil_rates.get(pit.soil) else fail Problem.unknown_soil(pit.id, pit.soil)
  volume = earthwork.volume(pit.length, pit.width, pit.depth)
  ValuedPit { pit, volume, rate, value: earthwork.value(volume, rate) }
}
