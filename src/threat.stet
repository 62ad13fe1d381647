// The days on which a claim's right is lost, if it's held then.
import ./calendar { Day }
import ./timeline { Spell }

// Why a right is lost.
pub type Ground = | release

pub data Threat { lost_on: Day, ground: Ground }

pub fn threats_in(spells: [Spell]) -> List<Threat> {
  var threats = List<Threat>()
  for spell in spells {
    if not spell.facts.is_released { continue }
    for day in spell.days.first..=spell.days.last {
      threats.push(Threat { lost_on: day, ground: :release })
    }
  }

  threats
}

// Returns the first threat to a right that was gained on this day.
pub fn first_threat(threats: [Threat], gained_on: Day) -> Threat? {
  threats.filter(threat => threat.lost_on > gained_on).min_by(threat => threat.lost_on)
}
