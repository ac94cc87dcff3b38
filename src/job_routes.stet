// The routes for straightening a wheel. Any mechanic may go on with any job, as when a shift ends.
import error
import json { Json }
import server/http { Created, Reply, Request, Response, SignedIn }
import server/saved_state { Tx }
import server/verbs { Verbs }
import ./feedback { Feedback, MadeTurn }
import ./job { Conflict, Job, Stamp }
import ./job_views { JobLine, JobView, StepView }
import ./paging { Page, Wanted }
import ./readings { Reading }
import ./refusal { Refusal }
import ./state { database, wheel_key }
import ./wheel { Name }

pub fn add_routes(edit router: http.Router<Text>) {
  router.write("POST /jobs", start)
  router.write("POST /jobs/:id/readings", submit)
  router.write("POST /jobs/:id/cancel", cancel)
  router.read("GET /jobs", list)
  router.read("GET /jobs/:id", show)
  router.read("GET /jobs/:id/steps", list_steps)
}

fn stamp(tx: Tx) -> Stamp {
  mechanic = tx.members.get(tx.user_id) else panic("only members can write")
  Stamp { mechanic_id: mechanic.id, mechanic_name: mechanic.name, at: tx.now }
}

fn conflict_error(conflict: Conflict) -> error.Error {
  match conflict {
    :has_ended => error.conflict("this job has ended", code: "job_ended")
    :wrong_step(next) => error.conflict("the job is waiting for step {next}", code: "wrong_step")
  }
}

fn refusal_error(refusal: Refusal) -> error.Error {
  match refusal {
    :no_such_spoke(spoke) =>
      error.bad_request("the wheel has no spoke {spoke}", code: "no_such_spoke")
    :measured_twice(spoke) =>
      error.bad_request("spoke {spoke} has two readings", code: "measured_twice")
    :not_measured(spoke) => error.bad_request("spoke {spoke} needs a reading", code: "not_measured")
    :listed_twice(spoke) => error.bad_request("spoke {spoke} is listed twice", code: "listed_twice")
  }
}

data NewJob is Json { wheel: Name, wheel_type_id: Text }

fn start(caller: SignedIn<Text>, request: Request, new: NewJob) -> Response {
  database.write(request, caller, (state, tx) => {
    wheel_type = state.wheel_types.get(new.wheel_type_id)
      else fail error.bad_request("there's no such wheel type", code: "no_such_wheel_type")

    id = tx.new_id()
    job = Job(new.wheel, new.wheel_type_id, wheel_type, stamp(tx))
    if state.jobs.has_conflict(id, job) {
      fail error.conflict("this wheel already has an open job", code: "wheel_in_use")
    }

    state.jobs.insert(id, job)
    Created(job_views.whole(id, job)).respond()
  })
}

data Submission is Json {
  step: Int,
  readings: List<Reading>,
  made: List<MadeTurn> = [],
  stuck: List<Int> = [],
  repaired: List<Int> = [],
}

fn submit(caller: SignedIn<Text>, request: Request, id: Str, sent: Submission) -> Response {
  database.write(request, caller, (state, tx) => {
    var job = error.found(state.jobs.get(id))
    feedback = Feedback { made: sent.made, stuck: sent.stuck, repaired: sent.repaired }
    done = job.submit(sent.step, sent.readings, stamp(tx), feedback) catch e {
      fail match e {
        Conflict(conflict) => conflict_error(conflict)
        Refusal(refusal) => refusal_error(refusal)
      }
    }

    state.steps.insert((id, sent.step), done)
    state.jobs.put(id, job)
    http.json_of(200, job_views.whole(id, job))
  })
}

fn cancel(caller: SignedIn<Text>, request: Request, id: Str) -> Response {
  database.write(request, caller, (state, tx) => {
    var job = error.found(state.jobs.get(id))
    job.cancel(stamp(tx)) catch conflict { fail conflict_error(conflict) }
    state.jobs.put(id, job)
    http.json_of(200, job_views.whole(id, job))
  })
}

data Filter is http.Query { wheel: Name? }

// The newest job comes first.
fn list(_: SignedIn<Text>, request: Request, wanted: Wanted, filter: Filter) -> Page<JobLine> {
  database.read(request, state => {
    page = match filter.wheel {
      none => state.jobs.all().reversed().page(wanted.from, wanted.limit, job_views.line)
      some(wheel) => state.jobs
        .all_with_key(it => it.wheel, wheel_key(wheel))
        .reversed()
        .page(wanted.from, wanted.limit, job_views.line)
    }

    Page { items: page.items, next: page.next }
  })
}

fn show(_: SignedIn<Text>, id: Str) -> JobView {
  job_views.whole(id, error.found(database.state().jobs.get(id)))
}

fn list_steps(_: SignedIn<Text>, request: Request, id: Str, wanted: Wanted) -> Page<StepView> {
  database.read(request, state => {
    if not state.jobs.has(id) { fail error.not_found() }
    steps = state.steps.all().under(id)
    page =
      steps.page(wanted.from, wanted.limit, ((_, number), done) => job_views.step(number, done))
    Page { items: page.items, next: page.next }
  })
}
