[
  {
    "id": "estuary",
    "title": "Estuary Studies",
    "periods": [
      {"first_volume": 1, "last_volume": 2, "first_year": 1990, "issues_per_volume": 12,
       "combined": ["7/8"]},
      {"first_volume": 3, "last_volume": 4, "first_year": 1992, "issues_per_volume": 4,
       "numbering": "continuous", "first_number": 25},
      {"series": 2, "first_volume": 1, "last_volume": 1, "first_year": 1995, "issues_per_volume": 4}
    ],
    "combined": ["v.4:no.31/32"],
    "never_published": ["v.2:no.3-5"]
  },
  {
    "id": "harbor",
    "title": "Harbor Bulletin",
    "periods": [{"first_volume": 8, "last_volume": 8, "first_year": 2004, "issues_per_volume": 24}]
  }
]
