{
  "basin": {
    "area": {"west": -7000, "east": 7000, "south": -5000, "north": 5000},
    "full_depth_mm": 300,
    "min_depth_mm": 250,
    "refill_ml_per_s": 20
  },
  "walkways": [
    {"west": -11000, "east": -8000, "south": -9000, "north": 9000},
    {"west": 8000, "east": 11000, "south": -9000, "north": 9000},
    {"west": -11000, "east": 11000, "south": -9000, "north": -5500},
    {"west": -11000, "east": 11000, "south": 5500, "north": 9000}
  ],
  "pumps": [
    {"name": "main", "capacity_ml_per_s": 12000},
    {"name": "outer", "capacity_ml_per_s": 4000}
  ],
  "nozzles": [
    {"name": "geyser", "pump": "main", "x": 0, "y": 0, "bore_mm": 25, "max_height_mm": 12000, "valve_delay_ms": 200},
    {"name": "ring-n", "group": "ring", "pump": "main", "x": 0, "y": 2000, "bore_mm": 16, "max_height_mm": 6000, "valve_delay_ms": 80},
    {"name": "ring-e", "group": "ring", "pump": "main", "x": 2000, "y": 0, "bore_mm": 16, "max_height_mm": 6000, "valve_delay_ms": 80},
    {"name": "ring-s", "group": "ring", "pump": "main", "x": 0, "y": -2000, "bore_mm": 16, "max_height_mm": 6000, "valve_delay_ms": 80},
    {"name": "ring-w", "group": "ring", "pump": "main", "x": -2000, "y": 0, "bore_mm": 16, "max_height_mm": 6000, "valve_delay_ms": 80},
    {"name": "wing-e", "group": "wings", "pump": "outer", "x": 6000, "y": 0, "bore_mm": 12, "max_height_mm": 4000, "valve_delay_ms": 50},
    {"name": "wing-w", "group": "wings", "pump": "outer", "x": -6000, "y": 0, "bore_mm": 12, "max_height_mm": 4000, "valve_delay_ms": 120}
  ]
}
