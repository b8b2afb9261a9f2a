{
  "numbers": [
    {"number": "+12025550101", "segments": 1, "per_seconds": 1},
    {"number": "+12025550102", "segments": 2, "per_seconds": 3}
  ]
}
