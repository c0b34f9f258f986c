// Runs the real main on a simulated machine, for the tests of any subject.
import server/scenarios { CommandResult, run_command }
import ./main

// The first line of most journals.
pub const carnet_a = "carnet A home GB expires 2027-12-31\n"

pub const spring: Str = embed "../examples/spring.tour"

pub fn with_tool(scene: fn()) {
  scenarios.run(main.main, autostart: false, files: [("spring.tour", spring)], scene)
}

pub fn expect_on(today: Str, tour: Str, expected: CommandResult) {
  with_tool(() => {
    expect run_command("- --today {today}", input: tour) == expected
  })
}
