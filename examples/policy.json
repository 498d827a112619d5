{
  "cutoffs": {"Regents": 3.75, "Merit": 3.25},
  "repeats": "best",
  "repeats_by_course": {"Orchestra": "all"},
  "scales": {
    "percent": {
      "reported": "rounded half up to 1",
      "ungraded": ["P", "W"],
      "table": [
        {"from": 0, "below": 60, "points": 0},
        {"from": 60, "below": 90, "points": 1, "points_to": 3.5},
        {"from": 90, "to": 100, "points": 4}
      ]
    },
    "german": {
      "reported": "truncated to 0.1",
      "table": [
        {"from": 1, "to": 4, "points": 4, "points_to": 2},
        {"above": 4, "to": 6, "points": 0}
      ]
    },
    "letters": {
      "reported": "band",
      "bands": {
        "A": {"from": 90, "to": 100},
        "B": {"from": 80, "below": 90},
        "C": {"from": 70, "below": 80},
        "D": {"from": 60, "below": 70},
        "F": {"from": 0, "below": 60}
      },
      "table": [
        {"from": 0, "below": 60, "points": 0},
        {"from": 60, "below": 90, "points": 1, "points_to": 4},
        {"from": 90, "to": 100, "points": 4}
      ]
    }
  }
}
