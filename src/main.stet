// A workshop service that tells mechanics which spokes to turn to straighten a wheel.
//
// The work is done without ports. truing.stet decides what follows each set of readings. It learns
// the wheel by estimate.stet, with slips.stet to say which rounds to trust. It chooses turns by
// strategy.stet and planner.stet, and tells when they've stopped helping by progress.stet.
// judges.stet says what's right, apart from all of those. job.stet is what's stored.
//
// What enforces each of the rules that must always hold, by its number in NOTES.md:
//  1. Turns are safe. `judges.are_safe` is claimed of every task, and `State.rules` requires it of
//     every open job.
//  2. A result rests on a last full set. `Job.submit` claims that, and `State.rules` checks each
//     result again.
//  3. The rim has no ends. All counting around it goes through ring.stet.
//  4. Readings are fresh. `Truing.submit` claims what's asked for and what's kept, and history.stet
//     proves it of a job's whole history. `State.rules` has a repair come with a full set, and
//     allows no turns while one that wasn't asked for has left a reading stale.
//  5. Stuck spokes aren't turned. `judges.turns_none_of` is claimed of every task, and
//     `State.rules` requires it. history.stet proves that no report of one is forgotten.
//  6. A rim isn't blamed for its spokes. `judges.is_fair` is claimed of every verdict, and
//     `State.rules` requires it of every new one.
//  7. Jobs end. progress.stet gives each ten rounds to improve, and only two fresh starts.
//     verdicts.tests runs bent rims and endless setbacks to their ends, and truing.tests does
//     that for generated readings.
//  8. A slip reverses nothing. slips.stet allows no reversal from just one round, or from one that
//     a slip could explain. learning.tests slips each spoke in turn, and estimate.tests draws
//     slips and the turns around them.
//  9. A wrong estimate is corrected. lesson.stet lets a rival replace it. estimate.tests draws
//     wheels, guesses, rims and misleading rounds.
// 10. Readings and results are kept. Each set names its step, and `State.rules` keeps steps and
//     ended jobs as they are.
// 11. A saved step is true. `job_views.whole` claims to show the stored task, and `State.rules` has
//     the next step record it. What the mechanic said is in the step's `feedback`.
// 12. Limits are the head mechanic's. `State.rules` refuses anyone else's change to a type, and any
//     change to a job's limits.
// 13. Head mechanics are ranked. `accounts.add_head_from_env` puts each above the earlier ones, and
//     package.stet leaves routes no way around the ranks.

import cores
import settings
import system
import server/auth
import server/config
import server/http
import server/members
import server/saved_state
import ./accounts
import ./job_routes
import ./state { database, head_mechanic }
import ./wheel_types

fn add_routes(edit router: http.Router<Text>) {
  accounts.add_routes(edit router)
  wheel_types.add_routes(edit router)
  job_routes.add_routes(edit router)
  router.health("/healthz", () => true)
}

fn sign_in(request: http.SignInRequest) -> auth.SignIn<Text> {
  members.identify_caller(request, database.members())
}

// HOSTS lists the names that the server answers to, and DATA is the folder for its data.
fn main() {
  system.private_file_modes()  // so that this machine's other users can't read what it saves
  host = settings.host("HOST") else "127.0.0.1"
  port = settings.port("PORT") else 8080

  http_config = http.Config {
    max_body: 65_536,
    staff_role: head_mechanic,
    logged_params: ["id"],  // The log shows each write's :id, so it mustn't be a secret.
  }

  // Check the settings first, since opening the data may upgrade it, and that can't be undone.
  http_config.validate(host)
  with saved_state.Store = database.open() {
    accounts.add_head_from_env()
    cores.each(config.core_count(port), _ => {
      http.serve(
        host,
        port,
        http_config,
        sign_in,
        http.coded_errors,
        add_routes,
        store: database.upkeep(),
      )
    })
  }
}
