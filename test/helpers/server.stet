// Starts and stops the built server.
import exec
import settings
import unix
import ./checks { check }

// A slow server has one worker, which saves after each attempt, so work arrives much faster than
// it's done. With no `memory`, its limit is the machine's.
pub data Setup { data: Setting = "data", memory: Setting? = "512M", is_slow: Bool = false }

// Starts the server, and waits until it says that it's ready.
pub fn start(setup: Setup) -> exec.Child {
  var variables: List<exec.EnvVar> = [exec.EnvVar { name: "DATA", value: setup.data }]
  if setup.memory is some(limit) {
    variables.push(exec.EnvVar { name: "STET_MEMORY", value: limit })
  }

  if setup.is_slow {
    variables.push(exec.EnvVar { name: "WORKERS", value: "1" })
    variables.push(exec.EnvVar { name: "SLICE_ATTEMPTS", value: "1" })
  }

  program = settings.program("PROGRAM") else panic("PROGRAM isn't set")
  options = exec.Start {
    output: :pipe,
    error: :inherit,
    settings: variables,
    overrides: exec.any_environment(),
  }

  :started(server) = exec.start(program, options) else panic("the server didn't start")
  if Exec.stream(server, :output)?.next() is none { panic("the server didn't start") }
  server
}

pub fn stop(server: exec.Child) {
  // On Windows, :term is a kill.
  stopped = exec.stop(server, :term, 10s)
  check(stopped is :exited(0) or Process.system() is :windows, "the server stops cleanly")
}
