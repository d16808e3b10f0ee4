// Runs the real main on a simulated machine, for the tests of the command line and of saving.
import server/scenarios
import ./main

pub fn with_tool(scene: fn()) { scenarios.run(main.main, autostart: false, scene) }
