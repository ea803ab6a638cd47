{
  "name": "Garden",
  "width": 600,
  "depth": 600,
  "home_depth": 100,
  "obstacles": [
    {"kind": "wall", "from": {"x": 100, "y": 200}, "to": {"x": 260, "y": 200}, "height": 22},
    {"kind": "wall", "from": {"x": 340, "y": 400}, "to": {"x": 500, "y": 400}, "height": 22},
    {"kind": "hedge", "from": {"x": 240, "y": 320}, "to": {"x": 360, "y": 280}, "height": 45}
  ]
}
