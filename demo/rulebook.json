{
  "election": "Harbor County 2026",
  "disclosure_threshold": 200.00,
  "contribution_limit": 1000.00,
  "periods": [
    { "name": "Q1", "start": "2026-01-01", "end": "2026-03-31" },
    { "name": "Q2", "start": "2026-04-01", "end": "2026-06-30" },
    { "name": "Q3", "start": "2026-07-01", "end": "2026-09-30" },
    { "name": "Q4", "start": "2026-10-01", "end": "2026-12-31" }
  ]
}
