{
  "name": "a",
  "controller": "127.0.0.1:7601",
  "target_c": 650,
  "band_low_c": 647,
  "band_high_c": 653,
  "soak": "3s",
  "load_n": 12000,
  "load_tolerance_n": 120,
  "unloaded_within_n": 50,
  "hold": "10s",
  "steady_for": "2s",
  "log_every": "2s"
}
