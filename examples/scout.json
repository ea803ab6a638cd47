{
  "name": "Scout",
  "allowance": 150,
  "range": 400,
  "standing": {
    "cylinders": [{"radius": 8, "height": 24}, {"radius": 4, "height": 8}],
    "eye_height": 29
  },
  "crouching": {
    "cylinders": [{"radius": 10, "height": 12}, {"radius": 4, "height": 6}],
    "eye_height": 16
  }
}
