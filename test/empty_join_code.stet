// A join code that's set but empty has to stop the server. A scene can't show that, since it unsets
// a variable that's given no value.
import exec
import settings

fn main() {
  program = settings.program("PROGRAM") else panic("PROGRAM isn't set")
  options = exec.Start {
    settings: [exec.EnvVar { name: "JOIN_CODE", value: "" }],
    overrides: exec.any_environment(),
  }

  ended = exec.run(program, options, timeout: 30s)
  if ended.status is not :exited(2) { panic("the server didn't refuse its settings") }
  if not ended.unchecked_output.is_empty() { panic("the server said that it was ready") }
  if not ended.error.contains("JOIN_CODE: has to be at least 16 characters") {
    panic("the server didn't say why it stopped")
  }
}
