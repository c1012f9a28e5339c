// What is printed for the boring machine.
import server/scenarios { run_command }
import ../main { printed, run_on, with_kitchen, with_tool }
import ./helpers/jobs { wall_patterns }

// No setting has its default, or the value of another.
const own_shop = """
  \{"settings": \{"system_line": 9.5, "setback": 50, "clearance": 4, "thickness": 25,
    "hole_depth": 15, "hinge_offset": 120, "cup_inset": 21.5, "plate_setback": 28},
  "cabinets": \{"safe": \{"height": 600, "depth": 400, "overlay": 10, "hinges": 2, "hinged": "right",
    "shelves": [\{"from": 320, "to": 340}, \{"from": 290, "to": 300}]}}}
  """

const own_shop_patterns = """
  PART safe left-side 600.0 400.0
  HOLE pin 50.0 297.5 5.0 15.0
  HOLE pin 50.0 329.5 5.0 15.0
  HOLE pin 350.0 297.5 5.0 15.0
  HOLE pin 350.0 329.5 5.0 15.0
  END 4
  PART safe right-side 600.0 400.0
  HOLE pin 50.0 297.5 5.0 15.0
  HOLE pin 50.0 329.5 5.0 15.0
  HOLE pin 350.0 297.5 5.0 15.0
  HOLE pin 350.0 329.5 5.0 15.0
  HOLE plate 28.0 105.5 5.0 15.0
  HOLE plate 28.0 137.5 5.0 15.0
  HOLE plate 28.0 457.5 5.0 15.0
  HOLE plate 28.0 489.5 5.0 15.0
  END 8
  PART safe right-door 570.0 -
  HOLE cup 21.5 106.5 35.0 15.0
  HOLE cup 21.5 458.5 35.0 15.0
  END 2

  """

test "preview prints each part's pattern" with scenarios {
  with_tool(() => { expect run_command("preview wall") == printed(wall_patterns) })
}

test "a shop's own settings reach the machine, and are kept with the revision" with scenarios {
  with_kitchen(() => {
    scenarios.write_file("own", own_shop)
    expect run_command("preview own") == printed(own_shop_patterns)
    expect run_command("save kitchen own") == printed("saved kitchen revision 2\n")
    expect run_command("print kitchen") == printed("JOB kitchen 2\n" + own_shop_patterns)

    expect run_on("save kitchen", run_command("show kitchen").stdout)
      == printed("kitchen is unchanged from revision 2\n")

    // This moves no hole, but it's still a change.
    scenarios.write_file("wider", own_shop.replace(`"clearance": 4`, `"clearance": 4.1`))
    expect run_command("save kitchen wider") == printed("saved kitchen revision 3\n")
  })
}
