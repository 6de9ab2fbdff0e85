// The pits as the meeting found them, and what each is worth.
import ./earthwork { CubicMetres }
import ./groups { group }
import ./money { Amount, TooLarge }
import ./problems { Problem }
import ./records { CrewId, Finding, Pit, PitId, Schedule }

pub data ValuedPit { pit: Pit, volume: CubicMetres, rate: Amount, value: Amount }

// What one finding makes of one pit.
spec fn amended_pit(pit: Pit, finding: Finding) -> Pit {
  match finding {
    :measurement(found) if found.pit == pit.id => Pit {
      ..pit,
      length: found.length else pit.length,
      width: found.width else pit.width,
      depth: found.depth else pit.depth,
    }
    :soil(found) if found.pit == pit.id => Pit { ..pit, soil: found.soil }
    else => pit
  }
}

// The list of pits, as someone would correct it by hand, one finding after another.
pub spec fn amended(recorded: [Pit], findings: [Finding]) -> [Pit] {
  last = findings.last() else return recorded
  before = amended(recorded, findings[..findings.size - 1])
  if last is :missed_pit(pit) { before + [pit] } else { before.map(pit => amended_pit(pit, last)) }
}

spec fn lists(pits: [Pit], id: PitId) -> Bool {
  any pit in pits { pit.id == id }
}

// Whether a missed pit is new, any other finding about a pit names one that's listed, and a
// measurement measures something.
spec fn fits(finding: Finding, pits: [Pit]) -> Bool {
  match finding {
    :missed_pit(pit) => not lists(pits, pit.id)
    :measurement(found) => lists(pits, found.pit)
      and (found.length is not none or found.width is not none or found.depth is not none)
    :soil(found) => lists(pits, found.pit)
    :attendance(_) | :false_name(_) | :not_received(_) | :same_person(_) => true
  }
}

// Whether no pit is recorded twice, and each finding fits the list as it stood by then.
pub spec fn can_amend(recorded: [Pit], findings: [Finding]) -> Bool {
  recorded.all_distinct(pit => pit.id)
    and every at, finding in findings { fits(finding, amended(recorded, findings[..at])) }
}

// Whether the value is the pit's exact volume at its own soil's rate, to the nearest paisa.
pub spec fn is_valued(valued: ValuedPit, schedule: Schedule) -> Bool {
  pit = valued.pit
  exact = valued.volume.units * valued.rate.units
  schedule.soil_rates.get(pit.soil) == valued.rate
    and valued.volume.units == pit.length.units * pit.width.units * pit.depth.units
    and -500_000_000 < valued.value.units * 1_000_000_000 - exact <= 500_000_000
}

// Returns the recorded pits and then the missed ones, with the findings applied in order.
pub fn corrected(recorded: [Pit], findings: [Finding]) -> List<Pit> {
  claim succeeds == can_amend(recorded, findings)
  claim if succeeds { result == amended(recorded, findings) }
  claim if succeeds { result.all_distinct(pit => pit.id) }

  var pits = Map<PitId, Pit>()
  for at, pit in recorded {
    invariant every id, each in pits { id == each.id }
    invariant pits.values() == recorded[..at]

    add(edit pits, pit)
  }

  prove recorded.all_distinct(pit => pit.id)
  for at, finding in findings {
    invariant every id, each in pits { id == each.id }
    invariant pits.values() == amended(recorded, findings[..at])
    invariant every i in 0..at { fits(findings[i], amended(recorded, findings[..i])) }

    prove every id: PitId { pits.has(id) == lists(amended(recorded, findings[..at]), id) }
    match finding {
      :missed_pit(pit) => add(edit pits, pit)
      :measurement(found) => {
        edit pit = pits.get(found.pit) else fail Problem.unknown_pit(found.pit)
        if found.length is none and found.width is none and found.depth is none {
          fail Problem.empty_measurement(found.pit)
        }

        pit.length = found.length else pit.length
        pit.width = found.width else pit.width
        pit.depth = found.depth else pit.depth
      }
      :soil(found) => {
        edit pit = pits.get(found.pit) else fail Problem.unknown_pit(found.pit)
        pit.soil = found.soil
      }
      :attendance(_) | :false_name(_) | :not_received(_) | :same_person(_) => {}
    }
  }

  pits.values()
}

fn add(edit pits: Map<PitId, Pit>, take pit: Pit) {
  if pits.has(pit.id) { fail Problem.repeated_pit(pit.id) }
  pits[pit.id] = pit
}

pub fn valued(pit: Pit, schedule: Schedule) -> ValuedPit {
  claim if succeeds { result.pit == pit and is_valued(result, schedule) }
  claim if schedule.soil_rates.has(pit.soil) { succeeds or fails TooLarge }

  rate = schedule.soil_rates.get(pit.soil) else fail Problem.unknown_soil(pit.id, pit.soil)
  volume = earthwork.volume(pit.length, pit.width, pit.depth)
  ValuedPit { pit, volume, rate, value: earthwork.value(volume, rate) }
}

pub fn by_crew(take all: List<ValuedPit>) -> Map<CrewId, List<ValuedPit>> {
  claim every crew: CrewId {
    group(result, crew).map(each => each.pit)
        == (old all).map(each => each.pit).filter(pit => pit.crew == crew)
      and every each in group(result, crew) { (old all).has(each) }
  } by {
    filter_pits(old all, crew)
  }

  all.group_by(each => each.pit.crew)
}

proof fn filter_pits(all: [ValuedPit], crew: CrewId) {
  claim all.filter(each => each.pit.crew == crew).map(each => each.pit)
    == all.map(each => each.pit).filter(pit => pit.crew == crew)
}
