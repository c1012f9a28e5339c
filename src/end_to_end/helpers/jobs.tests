// Job files for the tests to run on.

pub const wall = """
  \{"cabinets": \{"wall": \{
    "height": 400, "depth": 300.5, "shelves": [\{"from": 180, "to": 230}], "overlay": 16, "hinges": 2
  }}}
  """

pub const wall_patterns = """
  PART wall left-side 400.0 300.5
  HOLE pin 37.0 192.0 5.0 13.0
  HOLE pin 37.0 224.0 5.0 13.0
  HOLE pin 263.5 192.0 5.0 13.0
  HOLE pin 263.5 224.0 5.0 13.0
  HOLE plate 37.0 64.0 5.0 13.0
  HOLE plate 37.0 96.0 5.0 13.0
  HOLE plate 37.0 288.0 5.0 13.0
  HOLE plate 37.0 320.0 5.0 13.0
  END 8
  PART wall right-side 400.0 300.5
  HOLE pin 37.0 192.0 5.0 13.0
  HOLE pin 37.0 224.0 5.0 13.0
  HOLE pin 263.5 192.0 5.0 13.0
  HOLE pin 263.5 224.0 5.0 13.0
  END 4
  PART wall left-door 396.0 -
  HOLE cup 22.5 78.0 35.0 13.0
  HOLE cup 22.5 302.0 35.0 13.0
  END 2

  """

pub const collision = """
  boring: cabinet wall is refused: the plate screw at x=37.0 y=288.0 on left-side is closer than 5.0 mm to the shelf-pin hole at x=37.0 y=288.0 on left-side
  boring: cabinet wall is refused: the hinge cup at x=22.5 y=302.0 on left-door is closer than 5.0 mm to the shelf-pin hole at x=37.0 y=288.0 on left-side

  """

pub const study = """
  \{"cabinets": \{"wall": \{
    "height": 900, "depth": 320, "overlay": 16, "hinges": 3, "shelves": [\{"from": 500, "to": 550}]
  }}}
  """

pub const study_shown = """
  \{
    "settings": \{
      "system_line": 32.0,
      "setback": 37.0,
      "clearance": 5.0,
      "thickness": 18.0,
      "hole_depth": 13.0,
      "hinge_offset": 80.0,
      "cup_inset": 22.5,
      "plate_setback": 37.0
    },
    "cabinets": \{
      "wall": \{
        "height": 900.0,
        "depth": 320.0,
        "shelves": [
          \{
            "from": 500.0,
            "to": 550.0
          }
        ],
        "overlay": 16.0,
        "hinges": 3,
        "hinged": "left"
      }
    }
  }

  """

pub fn with_shelves_at(source: Str, heights: Str) -> Text {
  source.replace(`"shelves"`, `"shelves_at": ` + heights + `, "shelves"`)
}

pub fn with_fit(source: Str) -> Text {
  source.replace(`"cabinets"`, `"settings": {"fit": true}, "cabinets"`)
}

// Returns a job that has `fit`. Its cabinets are 320 deep, with an overlay of 16.
pub fn fitted_job(cabinets: [(Str, Str)]) -> Text {
  members = cabinets.map(((name, fields)) => {
    `"` + name + `": {"depth": 320, "overlay": 16, ` + fields + "}"
  })

  with_fit(`{"cabinets": {` + members.join(", ") + "}}")
}

// Returns a job of one cabinet, "base", whose depth is 560.
pub fn base_job(settings: Str, cabinet: Str) -> Text {
  `{"settings": {` + settings + `}, "cabinets": {"base": {"depth": 560, ` + cabinet + "}}}"
}
