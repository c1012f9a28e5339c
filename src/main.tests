// Runs the real main on a simulated machine. The tests that use this are in end_to_end/, with a
// file for each subject, and the rest of their helpers are in end_to_end/helpers/.
import server/scenarios { CommandResult, run_command, start_command }
import ./end_to_end/helpers/jobs { base_job, wall }

// Runs a test's commands on a machine that starts with these job files.
pub fn with_tool(scene: fn()) {
  colliding = wall.replace("230", "290")
  deeper = wall.replace("300.5", "350")
  files: List<(Str, [u8])> = [("wall", wall), ("deeper", deeper), ("colliding", colliding)]
  scenarios.run(main, autostart: false, files: files, scene)
}

// The same, after "wall" has been saved as revision 1 of the job "kitchen".
pub fn with_kitchen(scene: fn()) {
  with_tool(() => {
    expect run_command("save kitchen wall").stdout == "saved kitchen revision 1\n"
    scene()
  })
}

// Runs a command on a job file that has this text.
pub fn run_on(command: Str, source: Str) -> CommandResult {
  scenarios.write_file("job.json", source)
  run_command("{command} job.json")
}

pub fn printed(text: Str) -> CommandResult { CommandResult { stdout: text } }

pub fn failed_with(exit_code: Int, message: Str) -> CommandResult {
  CommandResult { exit_code, stderr: "boring: {message}\n" }
}

pub fn preview_base(settings: Str, cabinet: Str) -> CommandResult {
  run_on("preview", base_job(settings, cabinet))
}

pub fn refused_for(reason: Str) -> CommandResult {
  failed_with(1, "cabinet base is refused: {reason}")
}

// Commands for a test to run at the same time as another.
pub table Concurrent | arguments: Str {
  save_deeper        | "save kitchen deeper"
  save_wall          | "save kitchen wall"
  start_pantry       | "save pantry wall"
  print_kitchen      | "print kitchen"
  print_pantry       | "print pantry"
}

test "a job file that can't be read is reported" with scenarios {
  with_tool(() => {
    expect run_command("preview absent") == failed_with(2, "absent: no such file or folder")
    scenarios.write_file("typo", wall.replace("400", "400.25"))
    expect run_command("preview typo")
      == failed_with(2, "typo: cabinets.wall.height: must have at most 1 digits after the point")
  })
}

test "a reader that goes away ends the tool with 141" with scenarios {
  with_tool(() => {
    process = start_command("preview wall")
    process.close_output()
    expect process.wait_for_exit(1m) == 141
  })
}
