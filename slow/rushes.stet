// Times suggestions on a full board with the slowest conditions, where rigs could stop each other.
// It needs an optimized build. From the project's top:
//
//     stet build && stet build slow/rushes.stet -o tmp/rushes
//     PROGRAM=tmp/main DATA=$(mktemp -d) PORT=8081 URL=http://127.0.0.1:8081 tmp/rushes
import exec
import ../test/run

fn main() {
  server = run.start()
  run.check_rushes(run.sign_up(), slow_from: 130)
  _ = exec.stop(server, :term, 10s)
}
