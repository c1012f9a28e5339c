{
  "settings": { "fit": true },
  "cabinets": {
    "wall": {
      "height": 900, "depth": 320, "overlay": 16, "hinges": 3,
      "shelves": [{ "from": 400, "to": 600 }], "shelves_at": [450]
    }
  }
}
