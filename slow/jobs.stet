// Times the list of a full board whose holes all have 20 jobs. Filling it takes over a minute, even
// on an optimized build. From the project's top:
//
//     stet build && stet build slow/jobs.stet -o tmp/jobs
//     PROGRAM=tmp/main DATA=$(mktemp -d) PORT=8081 URL=http://127.0.0.1:8081 tmp/jobs
import exec
import ../test/run

fn main() {
  server = run.start()
  run.check_jobs(run.sign_up(), holes: 1_000)
  _ = exec.stop(server, :term, 10s)
}
