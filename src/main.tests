// The server's own tests are in scenes/, and start it through these.
import server/scenarios

pub fn with_server(scene: fn()) { scenarios.run(main, scene) }

// Each setting is an environment variable, as "NAME=value".
pub fn with_settings(settings: [Str], autostart: Bool = true, scene: fn()) {
  scenarios.run(main, autostart, settings, scene)
}
