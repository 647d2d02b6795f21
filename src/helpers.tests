// What the tests of the whole command share. They run the real main on a simulated machine.
import server/scenarios { CommandResult, run_command, write_file }
import ./main

// Runs `budget-tree b f OPTIONS`, with the budget in the file b and the forecast in f.
pub fn run_on(budget: [u8], forecast: [u8], options: Str = "") -> CommandResult {
  var result = CommandResult {}
  with_tool(() => { result = run_in_scene(budget, forecast, options) })
  result
}

// A test has a scene of its own if it needs standard input or other files, or makes many runs.
pub fn with_tool(scene: fn()) { scenarios.run(main.main, autostart: false, scene) }

pub fn run_in_scene(budget: [u8], forecast: [u8], options: Str) -> CommandResult {
  write_file("b", budget)
  write_file("f", forecast)
  run_command("b f {options}")
}

pub fn printed(lines: Str) -> CommandResult { CommandResult { stdout: "{lines}\n" } }

pub fn fell_short(lines: Str) -> CommandResult { CommandResult { ..printed(lines), exit_code: 4 } }

pub fn refused(exit_code: u8, message: Str) -> CommandResult {
  CommandResult { exit_code, stderr: "budget-tree: {message}\n" }
}

pub const festival: [u8] = embed "../examples/festival.budget"
pub const midnight: [u8] = embed "../examples/midnight.forecast"
pub const night: [u8] = embed "../examples/night.forecast"

// A smaller budget than the festival's, and a night that needs each of its levels.
pub const shop = `
  levels amber, red
  service shop {
    guarantee 400
    service checkout { guarantee 400  target 100% }
    service search { target 50%  override red { ceiling 100  target 10% } }
    service feed {
      weight 2
      override amber { ceiling 100 }
      override red { ceiling 0 }
    }
  }
  `

pub const shop_night = `
  times: 23:30 00:00 00:30 01:00 01:30
  shop/checkout 200 600 850 1200 200
  shop/search 200 400 600 600 200
  shop/feed 300 800 800 800 300
  `
