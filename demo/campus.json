{
  "places": ["depot", "library", "union", "labs", "north-hall"],
  "travel_seconds": [
    [0, 120, 180, 300, 420],
    [120, 0, 90, 200, 330],
    [180, 90, 0, 150, 260],
    [300, 210, 150, 0, 140],
    [420, 330, 260, 140, 0]
  ],
  "vans": [
    {"name": "owl", "seats": 6, "wheelchairs": 1, "start": "depot"},
    {"name": "bat", "seats": 4, "start": "north-hall"}
  ],
  "policy": {"hold_seconds": 30}
}
