import ./evidence { evidence_of }
import ./history { Kind }
import ./samples { usual_rules }
import ./timeline { Entry }

const open_use: List<Kind> = [:use]
const permitted: List<Kind> = [:use, :permission]
const gated: List<Kind> = [:use, :gate]
const unused: List<Kind> = [:no_use]
const unknown: List<Kind> = []

// Lays spells of so many days end to end from day 0. Returns each period's days and its restart.
fn replay(spells: [(Int, List<Kind>)], rules: Rules = usual_rules) -> List<(Int, Restart?)> {
  var entries = List<Entry>(), first = 0
  for (size, kinds) in spells {
    for kind in kinds {
      entries.push(Entry { kind, days: Span { first, last: first + size - 1 } })
    }

    first += size
  }

  periods_of(evidence_of(entries), Span { first: 0, last: first - 1 }, rules, 10)
    .map(period => (period.days_counted(), period.restart))
}

test "the clock doesn't start without a counted day" {
  expect replay([(100, unknown), (100, permitted)]).is_empty()
}

test "permission restarts the clock, pauses it or is ignored, as the rules say" {
  spells = [(100, open_use), (50, permitted), (10, open_use)]
  expect replay(spells)
    == [(100, Restart { on: 100, reason: :stopped_by(:permission) }), (10, none)]
  expect replay(spells, Rules { ..usual_rules, permission: :pauses }) == [(110, none)]
  expect replay(spells, Rules { ..usual_rules, permission: :ignored }) == [(160, none)]
}

test "the clock restarts on the first day past the grace" {
  expect replay([(100, open_use), (30, gated), (10, open_use)]) == [(110, none)]
  expect replay([(100, open_use), (31, gated), (10, open_use)])
    == [(100, Restart { on: 130, reason: :grace_ran_out(:gate) }), (10, none)]
}

test "causes share the grace, and a plain pause neither spends nor renews it" {
  expect replay([(100, open_use), (20, gated), (500, unknown), (20, unused)])
    == [(100, Restart { on: 630, reason: :grace_ran_out(:no_use) })]
}

test "a counted day renews the grace" {
  expect replay([(100, open_use), (30, gated), (1, open_use), (30, gated)]) == [(101, none)]
  expect replay([(100, open_use), (30, gated), (1, permitted), (5, open_use), (30, gated)])[1]
    == (5, none)
}

test "the first restart is the one that's reported" {
  expect replay([(100, open_use), (31, gated), (10, permitted)])
    == [(100, Restart { on: 130, reason: :grace_ran_out(:gate) })]
}
