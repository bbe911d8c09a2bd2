{
  "latitude": 49.32,
  "longitude": -119.62,
  "radius_km": 100,
  "band_start": "400 MHz",
  "sample_rate": "800 MHz",
  "channels": 400,
  "harmonics": 3,
  "harmonic_loss_db": [60, 70],
  "passband": {"low": "380 MHz", "high": "900 MHz"}
}
