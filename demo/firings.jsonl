{"kiln": "big", "safe_cooling": 12000, "program": [{"rate": 30000, "to": 520}, {"rate": 9000, "to": 400}]}
{"kiln": "bead", "safe_cooling": 12000, "program": [{"rate": 30000, "to": 480, "soak_minutes": 1}]}
{"kiln": "tall", "safe_cooling": 12000, "program": [{"rate": 30000, "to": 440}]}
