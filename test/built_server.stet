// Starts and stops the built server for a script, which has the program's path in PROGRAM and a
// free port in PORT.
import exec
import net
import settings
import unix
import ./samples { sample_key }

pub type Server { child: exec.Child, pub readonly port: net.Port }

// Returns once the server is listening. `memory` is its STET_MEMORY, such as "64M".
pub fn start(memory: Setting? = none) -> Server {
  program = Env.get("PROGRAM") else panic("PROGRAM isn't set")
  port = settings.port("PORT") else panic("PORT isn't set")
  command = exec.any_program(program, ["--listen", "127.0.0.1:{port}"])

  var variables: List<exec.EnvVar> = [exec.EnvVar { name: "SHOP_KEY", value: sample_key }]
  if memory is some(size) {
    variables.push(exec.EnvVar { name: "STET_MEMORY", value: size })
  }

  setup = exec.Start { settings: variables, output: :pipe, error: :inherit }
  :started(child) = exec.start(command, setup) else panic("the server didn't start")
  if Exec.stream(child, :output)?.next() is none { panic("the server didn't start") }

  Server { child, port }
}

pub fn Server.stop(take self) {
  // On Windows, :term is a kill.
  stopped = exec.stop(@child, :term, 10s)
  if stopped is not :exited(0) and Process.system() is not :windows {
    panic("the server didn't stop cleanly")
  }
}
