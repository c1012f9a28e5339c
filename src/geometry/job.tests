const base = `"height": 720, "depth": 560.5, "shelves": [], "overlay": 16, "hinges": 2`

fn job_file(cabinet: Str = base, name: Str = "base", settings: Str = "") -> Text {
  `{"settings": {` + settings + `}, "cabinets": {"` + name + `": {` + cabinet + `}}}`
}

fn complaint(source: Str) -> Text {
  _ = parse(source) catch e { return e.message }
  "accepted"
}

test "a job is read in tenths of a millimetre, with the usual settings" {
  job = parse(job_file())
  expect job.settings == Settings {}
  expect job.cabinets["base"].depth.units == 5605
}

test "the defaults are those in README.md" {
  expect parse(job_file()).settings == Settings {
    system_line: 32,
    setback: 37,
    clearance: 5,
    thickness: 18,
    hole_depth: 13,
    hinge_offset: 80,
    cup_inset: 22.5,
    plate_setback: 37,
    fit: false,
  }
}

test "a mistake in a job file is refused, with its place" {
  expect complaint(job_file(base.replace("560.5", "560.55")))
    == "cabinets.base.depth: must have at most 1 digits after the point"
  expect complaint(job_file(base.replace("720", each("-720", "10000.1"))))
    == "cabinets.base.height: must be 0 to 10000"
  expect complaint(job_file(base.replace("[]", `[{"from": 300, "to": 200}]`)))
    == "cabinets.base.shelves[0]: from can't be above to"
  expect complaint(job_file(base.replace(`, "hinges": 2`, ""))) == "cabinets.base.hinges: is needed"
  expect complaint(job_file(name: each("base 1", "", "a/b"))).contains("must be one word")
  expect complaint(job_file(settings: `"clearence": 20`)).ends_with("Did you mean clearance?")
  expect complaint(job_file(settings: each(`"thickness": 13`, `"hole_depth": 0`)))
    == "settings: hole_depth must be more than 0 and less than thickness"
  expect complaint(job_file().replace(`{"base"`, `{"base": {` + base + `}, "base"`))
    == "cabinets.base: appears twice"
}

test "asked shelves are lengths, and are kept as typed" {
  job = parse(job_file(base + `, "shelves_at": [700, 450.5, 700]`))
  expect job.cabinets["base"].shelves_at == [700, 450.5, 700]
  expect complaint(job_file(base + `, "shelves_at": [450, 10000.1]`))
    == "cabinets.base.shelves_at[1]: must be 0 to 10000"
}

fn shown(source: Str) -> Text { parse(source).file_text().words().list().join("") }

test "asked shelves are written last, and only if there are any" {
  expect shown(job_file(`"shelves_at": [450], ` + base))
    .ends_with(`"hinged":"left","shelves_at":[450.0]}}}`)
  expect shown(job_file(`"shelves_at": [], ` + base, name: each("base", "shelves_at")))
    .ends_with(`"shelves":[],"overlay":16.0,"hinges":2,"hinged":"left"}}}`)
}

test "fit is true or false, and is written last, only if it's true" {
  expect shown(job_file(settings: `"fit": true`)).contains(`"plate_setback":37.0,"fit":true},`)
  expect shown(job_file(name: "fit", settings: `"fit": false`))
    .contains(`"plate_setback":37.0},"cabinets":{"fit":{`)
  expect complaint(job_file(settings: each(`"fit": 1`, `"fit": "true"`, `"fit": null`)))
    .starts_with("settings.fit: ")
}

test "a cabinet's own thickness is a length, and leaves the job's as it is" {
  job = parse(job_file(base + `, "thickness": 25.5`))
  expect job.cabinets["base"].thickness == 25.5 and job.settings == Settings {}
  expect parse(job_file()).cabinets["base"].thickness is none
  expect complaint(job_file(base + `, "thickness": ` + each("-1", "10000.1")))
    == "cabinets.base.thickness: must be 0 to 10000"
  expect complaint(job_file(base + `, "thickness": ` + each("18.25", "null", `"unset"`)))
    .starts_with("cabinets.base.thickness: ")
}

test "a cabinet's own thickness is written last, even if it's the job's" {
  expect shown(job_file(`"thickness": 18, ` + base))
    .ends_with(`"hinged":"left","thickness":18.0}}}`)
  expect shown(job_file(`"thickness": 25, "shelves_at": [450], ` + base))
    .ends_with(`"hinged":"left","shelves_at":[450.0],"thickness":25.0}}}`)
}

test "a job that's written reads back" (settings: Settings, cabinet: Cabinet) {
  job = Job { settings, cabinets: Map.of_pairs([("base", cabinet)]) }
  expect parse(job.file_text()) == job
}
