// The tests in this folder run the real main on a simulated machine. These are their helpers.
import server/scenarios { CommandResult }
import ../main

pub const monday = """
  JobID|User|State|Start|End|NodeList
  7|ann|NODE_FAIL|2027-01-04T10:00:00|2027-01-04T11:00:00|n[01-02]
  7|ann|RUNNING|2027-01-04T12:00:00|Unknown|n[02-03]

  """

pub const tuesday = """
  JobID|User|State|Start|End|NodeList
  7|ann|COMPLETED|2027-01-04T12:00:00|2027-01-05T00:00:00|n[02-03]
  7.0||COMPLETED|2027-01-04T12:00:05|2027-01-05T00:00:09|n03
  70_1|bob|FAILED|2027-01-04T23:00:00|2027-01-05T00:30:00|n02

  """

pub const crashes = """
  JobID|User|State|Start|End|NodeList
  1|ann|FAILED|0|60|gpu9
  2|bob|FAILED|60|120|gpu9
  3|cat|NODE_FAIL|120|180|gpu9
  4|dan|FAILED|0|90|n[007-008]
  5|eve|FAILED|90|99|n[007-008]
  6|fay|COMPLETED|100|200|n[007-008]

  """

// The machine starts with the files monday and tuesday.
pub fn with_tool(scene: fn()) {
  scenarios.run(
    main.main,
    autostart: false,
    files: [("monday", monday), ("tuesday", tuesday)],
    scene,
  )
}

pub fn printed(text: Str) -> CommandResult { CommandResult { stdout: "{text}\n" } }

pub fn refused(message: Str) -> CommandResult {
  CommandResult { exit_code: 1, stderr: "sifter: {message}\n" }
}
