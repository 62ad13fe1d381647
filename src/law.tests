import ./samples { open_use, usual_rules }

test "use by permission counts only where the rules ignore permission" {
  permitted = Facts { ..open_use, is_permitted: true }
  expect usual_rules.obstacle(open_use) is none
  expect usual_rules.obstacle(permitted) == :permission
  expect Rules { ..usual_rules, permission: :ignored }.obstacle(permitted) is none
}

test "no rules count a day without undisputed open use" (rules: Rules, facts: Facts) {
  expect facts.usage == :open or rules.obstacle(facts) is not none
}

test "the harshest cause is reported, and the first of those that tie" {
  gated = Facts { ..open_use, usage: :unknown, is_gated: true }
  expect usual_rules.obstacle(gated) == :gate
  expect usual_rules.obstacle(Facts { ..gated, is_objected_to: true }) == :objection
  expect usual_rules.obstacle(Facts { ..gated, usage: :unused }) == :gate
  expect Rules { ..usual_rules, unknown: :restarts }.obstacle(gated) == :no_evidence
}

expect usual_rules.years_for(:walking) == 10 and usual_rules.years_for(:driving) == 20
