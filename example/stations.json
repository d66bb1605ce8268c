{
  "alps": {
    "site": { "latitude": 46.5, "longitude": 8.0, "altitude_m": 1200 },
    "skyline": [[0, 12], [45, 18.5], [90, 6], [150, 9], [200, 14], [270, 3.25], [320, 8]],
    "antenna": { "azimuth": [-90, 450], "elevation": [5, 90] }
  },
  "svalbard": {
    "site": { "latitude": 78.23, "longitude": 15.39, "altitude_m": 460 },
    "skyline": [[0, 1]],
    "antenna": { "azimuth": [0, 360], "elevation": [0, 85] }
  }
}
