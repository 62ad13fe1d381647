// The local rules that the adviser supplies, and what they make of a single day.
import ./calendar { Years }

pub type Mode = walking | driving

pub type TransferKind = sale | gift | inheritance | foreclosure | other

// What a day does to a running clock, from the mildest to the harshest.
pub type Effect =
  | ignored               // The day can still count.
  | pauses                // The day doesn't count, and earlier ones are kept.
  | restarts_after_grace  // It pauses, until there are more such days than the grace allows.
  | restarts              // The day doesn't count, and the clock goes back to zero.

// The effect of a day without open use, which no rule may count.
pub type HeededEffect = Effect where it != :ignored, "can't be ignored, since only open use counts"

pub data YearsNeeded { walking: Years, driving: Years }

// An unbroken run of days that can lose a right: behind a gate, or with a record of no use.
pub type RunKind = gate | no_use

// A kind of run that's left out never loses a right.
pub data YearsToLose { gate: Years? = none, no_use: Years? = none }

// The library never supplies a law of its own, so the only default is that no run loses a right.
pub data Rules {
  years: YearsNeeded,
  joins_owners_by: List<TransferKind>,
  permission: Effect,
  gate: Effect,
  objection: Effect,
  secret_use: HeededEffect,
  no_use: HeededEffect,
  unknown: HeededEffect,
  grace_days: Size,
  years_to_lose: YearsToLose = YearsToLose {},
}

// Which kinds of record cover one day of one claim.
pub data Facts {
  has_open_use: Bool = false,
  has_secret_use: Bool = false,
  has_no_use: Bool = false,
  is_released: Bool = false,
  is_permitted: Bool = false,
  is_gated: Bool = false,
  is_objected_to: Bool = false,
}

// Why a day may not count. Among causes with the same effect, the earliest here is reported.
pub type Cause = release | permission | gate | objection | secret_use | no_use | no_evidence

// No record says whether the household used the stretch.
pub fn Facts.is_unknown(self) -> Bool { not (@has_open_use or @has_secret_use or @has_no_use) }

// The records of use disagree. Each still has its effect, so a dispute never helps a claim.
pub fn Facts.is_disputed(self) -> Bool {
  (@has_open_use and (@has_secret_use or @has_no_use)) or (@has_secret_use and @has_no_use)
}

// Any record of use breaks a run, even a disputed one. The rules' effects play no part.
pub fn Facts.extends_run(self, kind: RunKind) -> Bool {
  if @has_open_use or @has_secret_use { return false }
  match kind {
    :gate => @is_gated
    :no_use => @has_no_use
  }
}

pub fn YearsToLose.for_run(self, kind: RunKind) -> Years? {
  match kind {
    :gate => @gate
    :no_use => @no_use
  }
}

pub fn Rules.years_for(self, mode: Mode) -> Years {
  claim result == if mode == :walking { @years.walking } else { @years.driving }

  match mode {
    :walking => @years.walking
    :driving => @years.driving
  }
}

pub fn Rules.effect_of(self, cause: Cause) -> Effect {
  match cause {
    :release => :restarts
    :permission => @permission
    :gate => @gate
    :objection => @objection
    :secret_use => @secret_use
    :no_use => @no_use
    :no_evidence => @unknown
  }
}

pub fn Facts.shows(self, cause: Cause) -> Bool {
  match cause {
    :release => @is_released
    :permission => @is_permitted
    :gate => @is_gated
    :objection => @is_objected_to
    :secret_use => @has_secret_use
    :no_use => @has_no_use
    :no_evidence => @is_unknown()
  }
}

pub spec fn counts(rules: Rules, facts: Facts) -> Bool {
  facts.has_open_use
    and not facts.has_secret_use
    and not facts.has_no_use
    and not facts.is_released
    and (not facts.is_permitted or rules.permission == :ignored)
    and (not facts.is_gated or rules.gate == :ignored)
    and (not facts.is_objected_to or rules.objection == :ignored)
}

pub spec fn restarts(rules: Rules, facts: Facts) -> Bool { has_effect(rules, facts, :restarts) }

pub spec fn spends_grace(rules: Rules, facts: Facts) -> Bool {
  has_effect(rules, facts, :restarts_after_grace) and not restarts(rules, facts)
}

spec fn has_effect(rules: Rules, facts: Facts, effect: Effect) -> Bool {
  (facts.is_released and effect == :restarts)
    or (facts.is_permitted and rules.permission == effect)
    or (facts.is_gated and rules.gate == effect)
    or (facts.is_objected_to and rules.objection == effect)
    or (facts.has_secret_use and rules.secret_use == effect)
    or (facts.has_no_use and rules.no_use == effect)
    or (facts.is_unknown() and rules.unknown == effect)
}

// Returns the harshest reason why a day doesn't count, or none if it counts.
pub fn Rules.cause_against(self, facts: Facts) -> Cause? {
  claim (result is none) == counts(self, facts)
  claim (result is some(cause) and @effect_of(cause) == :restarts) == restarts(self, facts)
  claim (result is some(cause) and @effect_of(cause) == :restarts_after_grace)
    == spends_grace(self, facts)
  claim if result is some(cause) { facts.shows(cause) and @effect_of(cause) != :ignored }

  var harshest: Cause? = none, effect = Effect.ignored
  for cause in Cause.all {
    if facts.shows(cause) and Int(@effect_of(cause)) > Int(effect) {
      harshest = cause
      effect = @effect_of(cause)
    }
  }

  harshest
}

// This is the earlier name of `cause_against`, which callers may still use.
pub fn Rules.obstacle(self, facts: Facts) -> Cause? { @cause_against(facts) }
