# Antenna Pointing Lookup

A UDP server that gives ground stations a satellite's next pass and a table of where to point.
