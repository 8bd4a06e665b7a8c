{
  "floors": ["G", "1", "2", "3", "4"],
  "wires": [
    { "name": "A", "x": 0, "y": 0, "walls": ["left", "front", "back"] },
    { "name": "B", "x": 1500, "y": 0, "walls": ["right", "front", "back"] }
  ],
  "car": { "width": 1400, "depth": 1500 },
  "gaps": { "left": 180, "right": 180, "front": 30, "back": 250 },
  "rails": { "standoff": 25, "height": 62, "from_car_front": 750 },
  "brackets": { "depth": 100, "left_wire": "A", "right_wire": "B" },
  "shims": { "min": 2, "max": 25 }
}
