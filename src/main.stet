// A workshop service that tells mechanics which spokes to turn to straighten a wheel.
//
// The work is done without ports. truing.stet decides what follows each set of readings, using
// estimate.stet and lesson.stet to learn the wheel, planner.stet to choose turns, and progress.stet
// to tell when they've stopped helping. job.stet is what's stored.
//
// What must never happen, and what stops it:
// - A turn takes a spoke's predicted tension outside its limits, or is predicted from too low an
//   estimate. `planner.are_safe` is claimed of every task, and `State.rules` requires it of every
//   open job.
// - A turn is planned from a reading that's older than the spoke's last turn. `Truing.submit`
//   claims what's asked for and what's kept, and history.stet proves it of a job's whole history.
//   A turn that wasn't asked for may leave readings stale, and `State.rules` then allows no turns.
// - A turn is planned, or a wheel passes, on a reading from before a repair. `State.rules` has a
//   repair come with a full set, and history.stet covers repairs as it does turns.
// - A job gets any result on anything but a full set taken after the last adjustment. `Job.submit`
//   claims that, and `State.rules` checks each result again.
// - A rim is condemned while a spoke is loose or stuck, or while none has room for a turn.
//   `truing.is_fair` is claimed of every verdict, and `State.rules` requires it of every new one.
// - A spoke that was reported stuck is to be turned. `planner.turns_none_of` is claimed of every
//   task, and `State.rules` requires it. history.stet proves that no such report is forgotten.
// - The rim is treated as having two ends. All counting around it goes through ring.stet.
// - Readings are lost or counted twice, or a result changes. Each set names its step, and
//   `State.rules` keeps steps and ended jobs as they are.
// - A saved step differs from what the mechanic was told. `job_views.whole` claims to show the
//   stored task, and `State.rules` has the next step record it. What they said they turned is in
//   the step's `feedback`, apart from its `task`.
// - A spoke that goes slack teaches that turns work backward. `Lesson.teach` takes no reversal
//   from just one round, or from one that a slip could explain. truing.tests slips each spoke in
//   turn, and estimate.tests draws slips and the turns around them.
// - A job keeps an estimate that round after round contradicts. `Lesson.teach` lets a rival replace
//   it. estimate.tests draws wheels, guesses, rims and misleading rounds.
// - A job goes on forever. progress.stet gives it ten rounds to improve, and only two fresh starts.
//   truing.tests runs bent rims, generated readings and endless setbacks to their ends.
// - Anyone but a head mechanic sets a tolerance or a limit, or a job's limits change.
//   `State.rules` refuses both.
// - A head mechanic removes themselves or a later one. `accounts.add_head_from_env` ranks each
//   above the earlier ones, and package.stet leaves routes no way around the ranks.

import cores
import settings
import system
import server/auth
import server/config
import server/http
import server/members
import server/saved_state
import ./accounts
import ./job_routes
import ./state { database, head_mechanic }
import ./wheel_types

fn add_routes(edit router: http.Router<Text>) {
  accounts.add_routes(edit router)
  wheel_types.add_routes(edit router)
  job_routes.add_routes(edit router)
  router.health("/healthz", () => true)
}

fn sign_in(request: http.SignInRequest) -> auth.SignIn<Text> {
  members.identify_caller(request, database.members())
}

// HOSTS lists the names that the server answers to, and DATA is the folder for its data.
fn main() {
  system.private_file_modes()  // so that this machine's other users can't read what it saves
  host = settings.host("HOST") else "127.0.0.1"
  port = settings.port("PORT") else 8080

  http_config = http.Config {
    max_body: 65_536,
    staff_role: head_mechanic,
    logged_params: ["id"],  // The log shows each write's :id, so it mustn't be a secret.
  }

  // Check the settings first, since opening the data may upgrade it, and that can't be undone.
  http_config.validate(host)
  with saved_state.Store = database.open() {
    accounts.add_head_from_env()
    cores.each(config.core_count(port), _ => {
      http.serve(
        host,
        port,
        http_config,
        sign_in,
        http.coded_errors,
        add_routes,
        store: database.upkeep(),
      )
    })
  }
}
