{
  "demo-1": {
    "epoch": "2027-01-01T00:00:00Z",
    "max_age_hours": 876000,
    "semi_major_axis_km": 6796,
    "eccentricity": 0.0005,
    "inclination": 51.64,
    "ascending_node": 200,
    "argument_of_perigee": 80,
    "mean_anomaly": 10
  }
}
