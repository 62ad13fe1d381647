import ./samples { date, day, span, usual_rules }

const owners = Ownership {
  first: "Ada",
  since: date("1980-01-01"),
  transfers: [
    Transfer { on: date("1990-01-01"), by: :sale, to: "Ben" },
    Transfer { on: date("2000-01-01"), by: :foreclosure, to: "Bank" },
    Transfer { on: date("2000-01-01"), by: :sale, to: "Cy" },
  ],
}

test "the day of a transfer belongs to the last new owner" {
  expect owners.owner_on(day("1979-12-31")) is none
  expect owners.owner_on(day("1989-12-31")) == "Ada"
  expect owners.owner_on(day("1990-01-01")) == "Ben"
  expect owners.owner_on(day("2000-01-01")) == "Cy"
}

test "only owners who held one of the days are listed" {
  expect owners.owners_during([span("1985-01-01", "2000-01-01")]) == ["Ada", "Ben", "Cy"]
  expect owners.owners_during([span("1985-01-01", "1989-12-31"), span("2001-01-01", "2002-01-01")])
    == ["Ada", "Cy"]
}

test "an owner who buys the property back is listed again" {
  buyback = Transfer { on: date("2005-01-01"), by: :sale, to: "Ada" }
  expect Ownership { ..owners, transfers: owners.transfers + [buyback] }.owners_during([
    span("1985-01-01", "1985-06-30"),
    span("1986-01-01", "2010-01-01"),
  ]) == ["Ada", "Ben", "Cy", "Ada"]
}

test "a chain breaks at each kind of transfer that the rules don't list" {
  all_years = span("1980-01-01", "2010-12-31")
  expect owners.chains(usual_rules, all_years)
    == [span("1980-01-01", "1999-12-31"), span("2000-01-01", "2010-12-31")]
  expect owners.chains(Rules { ..usual_rules, joins_owners_by: [] }, all_years).size == 3
  expect owners.chains(Rules { ..usual_rules, joins_owners_by: TransferKind.all }, all_years)
    == [all_years]
}

test "transfers must be in date order, and not before the first owner" {
  expect is_chronological(owners.since, owners.transfers)
  expect not is_chronological(owners.since, owners.transfers.reversed())
  expect not is_chronological(date("1990-01-02"), owners.transfers)
}
