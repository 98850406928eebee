// Runs the real main on a simulated machine. Each other file in this folder tests one feature that
// way, and main.tests tests the options and exit codes.
import time
import server/scenarios { CommandResult, move_clock, run_command, write_file }
import ../helpers { spring }
import ../main

pub const spring_report: Str = embed "../../test/spring.out"

pub const one_sale = """
  property: Elm
  seller: Ann
  buyer: Bo
  party: Ann
  available: any day
  party: Bo
  available: any day
  """

pub fn with_tool(scene: fn()) {
  scenarios.run(main.main, autostart: false, files: [("spring", spring), ("one", one_sale)], scene)
}

pub fn set_today(date: time.Date) { move_clock(date.start_of_day() + 12h - Clock.now()) }

pub fn march(day: Int) -> time.Date { time.Date.of(2027, 3, day) else panic("that's a date") }

pub fn refusal(exit_code: u8, message: Str) -> CommandResult {
  CommandResult { exit_code, stderr: "homechain: {message}\n" }
}

// Checks the whole of what a command, with its options, prints of a listing on 1 March 2027.
pub fn expect_printed(listed: Str, command: Str, expected: Str) {
  with_tool(() => {
    set_today(march(1))
    write_file("listed", listed)
    expect run_command("{command} listed") == CommandResult { stdout: expected }
  })
}
