{
  "court": "Harbor County Superior Court",
  "calendar_from": "2026-11-01",
  "calendar_through": "2027-06-30",
  "weekend": ["saturday", "sunday"],
  "rules": {
    "after-service": {
      "citation": "Rule 6(a)",
      "direction": "forward",
      "skips": [],
      "roll": { "citation": "Rule 6(c)", "direction": "forward", "before_delivery": true },
      "delivery": {
        "hand": { "citation": "Rule 6(d)", "days": 0, "skips": [] },
        "mail": { "citation": "Rule 6(d)", "days": 3, "skips": [] }
      }
    },
    "before-hearing": {
      "citation": "Rule 7(a)",
      "direction": "backward",
      "skips": ["weekends", "holidays", "closures"],
      "roll": { "citation": "Rule 7(c)", "direction": "backward", "before_delivery": false },
      "delivery": {
        "hand": { "citation": "Rule 7(d)", "days": 0, "skips": [] },
        "mail": { "citation": "Rule 7(d)", "days": 5, "skips": [] },
        "email": { "citation": "Rule 7(e)", "days": 2, "skips": ["weekends", "holidays", "closures"] }
      }
    }
  }
}
