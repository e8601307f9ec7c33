{
  "movements": [
    {"id": 1, "name": "North ahead", "kind": "vehicle", "metres": 24, "km_per_hour": 50, "lanes": 2, "arrivals_per_hour": 900},
    {"id": 2, "name": "South ahead", "kind": "vehicle", "metres": 24, "km_per_hour": 50, "lanes": 2, "arrivals_per_hour": 1150},
    {"id": 3, "name": "North turn", "kind": "vehicle", "metres": 28, "km_per_hour": 25, "lanes": 1, "arrivals_per_hour": 180},
    {"id": 4, "name": "East ahead", "kind": "vehicle", "metres": 30, "km_per_hour": 40, "lanes": 1, "arrivals_per_hour": 420},
    {"id": 5, "name": "West ahead", "kind": "vehicle", "metres": 30, "km_per_hour": 40, "lanes": 1, "arrivals_per_hour": 300},
    {"id": 6, "name": "North crossing", "kind": "pedestrian", "metres": 16, "km_per_hour": 4, "lanes": 3, "arrivals_per_hour": 240},
    {"id": 7, "name": "East crossing", "kind": "pedestrian", "metres": 9, "km_per_hour": 4, "lanes": 2, "arrivals_per_hour": 120}
  ],
  "conflicts": [
    [1, 4], [1, 5], [1, 6], [2, 3], [2, 4], [2, 5], [2, 6],
    [3, 4], [3, 5], [3, 6], [3, 7], [4, 7], [5, 7]
  ],
  "plans": [
    {"name": "Even", "stages": [
      {"seconds": 20, "green": [1, 2, 7]},
      {"seconds": 20, "green": [1, 3]},
      {"seconds": 20, "green": [4, 5, 6]}
    ]},
    {"name": "Short", "stages": [
      {"seconds": 18, "green": [1, 2, 7]},
      {"seconds": 6, "green": [1, 3]},
      {"seconds": 15, "green": [4, 5, 6]}
    ]}
  ]
}
