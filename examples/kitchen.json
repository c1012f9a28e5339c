{
  "settings": { "clearance": 5 },
  "cabinets": {
    "base": {
      "height": 720, "depth": 560, "overlay": 16, "hinges": 2,
      "shelves": [{ "from": 300, "to": 420 }]
    },
    "pantry": {
      "height": 2100, "depth": 560, "overlay": 16, "hinges": 3, "hinged": "both",
      "shelves": [{ "from": 300, "to": 960 }, { "from": 1140, "to": 1800 }]
    }
  }
}
