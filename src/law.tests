import ./samples { open_use, usual_rules }

test "use by permission counts only where the rules ignore permission" {
  permitted = Facts { ..open_use, is_permitted: true }
  expect usual_rules.cause_against(open_use) is none
  expect usual_rules.cause_against(permitted) == :permission
  expect Rules { ..usual_rules, permission: :ignored }.cause_against(permitted) is none
}

test "no rules count a day without undisputed open use" (rules: Rules, facts: Facts) {
  expect (facts.has_open_use and not facts.is_disputed()) or rules.cause_against(facts) is not none
}

test "the harshest cause is reported, and the first of those that tie" {
  gated = Facts { is_gated: true }
  expect usual_rules.cause_against(gated) == :gate
  expect usual_rules.cause_against(Facts { ..gated, is_objected_to: true }) == :objection
  expect usual_rules.cause_against(Facts { ..gated, has_no_use: true }) == :gate
  expect Rules { ..usual_rules, unknown: :restarts }.cause_against(gated) == :no_evidence
}

test "a release restarts the clock and is named first, whatever the rules" (
  rules: Rules,
  facts: Facts,
) {
  expect rules.cause_against(Facts { ..facts, is_released: true }) == :release
  expect rules.effect_of(:release) == :restarts
}

test "a record against the household has its full effect, whatever contradicts it" {
  strict = Rules { ..usual_rules, secret_use: :restarts, no_use: :restarts, unknown: :pauses }
  expect strict.cause_against(Facts { has_secret_use: true, has_no_use: true }) == :secret_use
  expect strict.cause_against(Facts { ..open_use, has_no_use: true }) == :no_use
}

expect usual_rules.years_for(:walking) == 10 and usual_rules.years_for(:driving) == 20
