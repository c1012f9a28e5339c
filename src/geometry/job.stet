// A job as the designer enters it: the shop's settings and a set of cabinets.
pub module

import bytes { Bytes }
import json { Json }

// Millimetres, in whole tenths.
pub type Mm = Decimal(1)

// No panel is ten metres long, so a larger number is a slip of the keyboard.
pub type Length = Mm where 0 <= it <= 10_000

// A name is one word of the machine's line format, and a job's is also the name of its folder.
pub type Name = Text where is_name(it), "must be one word, of letters, digits, - and _"

fn is_name(text: Str) -> Bool {
  not text.is_empty() and text.bytes.all(b => b.is_letter() or b.is_digit() or b is '-' | '_')
}

pub data Settings {
  system_line: Length = 32,    // above a side's bottom edge
  setback: Length = 37,        // of the pin rows, from a side's front and back edges
  clearance: Length = 5,       // between the edges of a hinge's hole and a pin hole
  thickness: Length = 18,      // of the panels and doors, unless a cabinet has its own
  hole_depth: Length = 13,     // of every hole
  hinge_offset: Length = 80,   // of the outer hinges, from a side's ends
  cup_inset: Length = 22.5,    // of a cup's centre, from the door's hinged edge
  plate_setback: Length = 37,  // of the plate screws, from a side's front edge
  fit: Bool = false,           // whether hinges move and levels are left out, to make room
} where 0 < hole_depth < thickness, "hole_depth must be more than 0 and less than thickness"

// Heights above a side's bottom edge. Both ends are included.
pub data ShelfRange { from: Length, to: Length } where from <= to, "from can't be above to"

// Which sides carry a door.
pub type Hinged = left | right | both

pub data Cabinet {
  height: Length,
  depth: Length,
  shelves: List<ShelfRange>,
  overlay: Length,  // how far the door reaches past the opening, at the top and at the bottom
  hinges: Size,     // on each door. With 0, the cabinet is open.
  hinged: Hinged = :left,
  shelves_at: List<Length> = [],  // where the client asked for shelves, as typed
  thickness: Length? = none,      // of its panels and doors, in place of the job's
}

// Like any other length, a thickness can't be null.
pub Cabinet is Json { null_is_none = false }

// Returns the thickness of its panels and doors.
pub fn Cabinet.board_thickness(self, settings: Settings) -> Length {
  @thickness else settings.thickness
}

pub data Job { settings: Settings = Settings {}, cabinets: Map<Name, Cabinet> }

pub Job is Json
pub Job is Bytes

pub data InvalidJob { message: Text }

// Reads a job file. An unknown field is refused, or a misspelled setting would take its default.
pub fn parse(source: [u8]) -> Job fails InvalidJob {
  json.decode_strict<Job>(source) catch e {
    // The error's own text would hide the cabinet's name.
    place = if e.path.is_empty() { "" } else { "{e.path}: " }
    fail InvalidJob { message: "{place}{e.reason}" }
  }
}

// Writes a job file that `parse` reads back. Defaults are spelled out, except for the fields that
// the first release lacked, so that its revisions show as they always did.
pub fn Job.file_text(self) -> Text {
  // `omits_defaults` would drop the older fields too. No name can hold a quote, so none can match.
  written = json.encode(self).replace(`,"fit":false`, "").replace(`,"shelves_at":[]`, "")
  json.pretty(written) + "\n"
}
