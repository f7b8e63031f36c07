{
  "limit_watts": 10000,
  "room": 20,
  "turn_seconds": 1,
  "kilns": [
    {"name": "big", "watts": 6000, "heating": 36000, "heat_loss": 4000,
     "thermometer": "127.0.0.1:7301", "switch": "127.0.0.1:7302"},
    {"name": "tall", "watts": 5000, "heating": 36000, "heat_loss": 4000,
     "thermometer": "127.0.0.1:7303", "switch": "127.0.0.1:7304"},
    {"name": "bead", "watts": 4000, "heating": 36000, "heat_loss": 4000,
     "thermometer": "127.0.0.1:7305", "switch": "127.0.0.1:7306"}
  ]
}
