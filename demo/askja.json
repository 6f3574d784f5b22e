{
  "latitude": 65.05,
  "longitude": -16.75,
  "half_width_m": 12000,
  "max_depth_m": 12000,
  "spacing_m": 1000,
  "wave_speed_m_per_s": 5500,
  "min_stations": 5
}
