// Starts and stops the built server. PROGRAM is its path, and PORT is a free port.
import exec
import net
import settings

pub type Server { process: exec.Child, pub readonly port: net.Port }

// Returns once the server is listening.
pub fn start(options: Str = "", variables: List<exec.EnvVar> = []) -> Server {
  program = Env.get("PROGRAM") else panic("PROGRAM isn't set")
  port = settings.port("PORT") else panic("PORT isn't set")
  flags = "--listen 127.0.0.1:{port} {options}"
  command = exec.any_program(program, flags.words().map(flag => "{flag}"))
  how = exec.Start { output: :pipe, error: :inherit, settings: variables }
  :started(process) = exec.start(command, how) else panic("the server didn't start")
  if Exec.stream(process, :output)?.next() is none { panic("the server didn't start") }
  Server { process, port }
}

pub fn Server.stop(take self) {
  if exec.stop(@process, :term, 10s) is not :exited(0) { panic("the server didn't stop cleanly") }
}
