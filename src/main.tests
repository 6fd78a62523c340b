// The tests of the whole server are in src/scenes, which has a file for each topic.
import server/scenarios

// Runs a scene against the real server, on a simulated network, disk and clock.
pub fn with_server(scene: fn()) { scenarios.run(main, scene) }
