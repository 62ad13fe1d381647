{
  "as_of": "2026-12-31",
  "rules": {
    "years": {"walking": 20, "driving": 20},
    "joins_owners_by": ["sale", "gift", "inheritance"],
    "permission": "restarts",
    "gate": "restarts_after_grace",
    "objection": "restarts",
    "secret_use": "restarts",
    "no_use": "restarts_after_grace",
    "unknown": "pauses",
    "grace_days": 365
  },
  "lane": {
    "name": "Mill Lane",
    "road": ["Post Road"],
    "stretches": [
      {"name": "Lower", "between": ["Post Road", "the oak"]},
      {"name": "Upper", "between": ["the oak", "the well"]}
    ]
  },
  "properties": [
    {
      "name": "Birch Cottage",
      "owners": {
        "first": "Ada Finch",
        "since": "1984-05-01",
        "transfers": [{"on": "1996-09-15", "by": "sale", "to": "Ben Ortiz"}]
      },
      "routes": [{"from": "the well", "along": ["Upper", "Lower"]}]
    },
    {
      "name": "Oak Farm",
      "owners": {
        "first": "Cy Marsh",
        "since": "1995-01-01",
        "transfers": [{"on": "2010-03-01", "by": "foreclosure", "to": "Dee Rao"}]
      },
      "routes": [{"from": "the oak", "along": ["Lower"]}]
    }
  ],
  "history": [
    {"type": "use", "property": "Birch Cottage", "stretches": ["Upper", "Lower"],
     "modes": ["walking", "driving"], "from": "1984-05-01", "to": "1995-12-31",
     "note": "Ada Finch's sworn statement"},
    {"type": "use", "property": "Birch Cottage", "stretches": ["Upper", "Lower"],
     "modes": ["walking", "driving"], "from": "1996-09-15", "to": "2026-12-31"},
    {"type": "permission", "property": "Birch Cottage", "stretches": ["Upper"],
     "modes": ["driving"], "from": "2001-06-01", "to": "2011-05-31",
     "note": "A ten-year license from the mill"},
    {"type": "gate", "stretch": "Lower", "blocks": ["driving"], "keyholders": ["Oak Farm"],
     "from": "1999-04-01", "to": "1999-09-30"},
    {"type": "use", "property": "Oak Farm", "stretches": ["Lower"],
     "modes": ["walking", "driving"], "from": "1995-01-01", "to": "2024-06-30"},
    {"type": "no_use", "property": "Oak Farm", "stretches": ["Lower"],
     "modes": ["walking"], "from": "2015-01-01", "to": "2015-03-31",
     "note": "A neighbor says that the farm stood empty"},
    {"type": "objection", "property": "Oak Farm", "stretches": ["Lower"],
     "modes": ["driving"], "on": "2018-08-20", "note": "A solicitor's letter"}
  ]
}
