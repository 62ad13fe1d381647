{
  "as_of": "2026-12-31",
  "rules": {
    "years": {"walking": 20, "driving": 20},
    "joins_owners_by": ["sale", "inheritance"],
    "permission": "restarts", "gate": "restarts_after_grace", "objection": "restarts",
    "secret_use": "restarts", "no_use": "restarts_after_grace", "unknown": "pauses",
    "grace_days": 365
  },
  "lane": {
    "name": "Ford Lane",
    "road": ["Post Road"],
    "stretches": [{"name": "Ford", "between": ["Post Road", "the oak"]}]
  },
  "properties": [
    {
      "name": "Birch Cottage",
      "owners": {"first": "Ada Finch", "since": "2000-01-01"},
      "routes": [{"from": "the oak", "along": ["Ford"]}]
    }
  ],
  "history": [
    {"type": "use", "property": "Birch Cottage", "stretches": ["Ford"], "modes": ["walking"],
     "from": "2000-01-01"},
    {"type": "use", "property": "Birch Cottage", "stretches": ["Ford"], "modes": ["driving"],
     "from": "2010-01-01", "to": "2026-12-31"},
    {"type": "gate", "stretch": "Ford", "blocks": ["driving"], "from": "2028-03-01"}
  ]
}
