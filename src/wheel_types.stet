// The routes for wheel types.
import error
import format
import json { Json }
import server/http { Created, Reply, Request, Response, SignedIn, Staff }
import server/verbs { Verbs }
import ./paging { Page, Wanted }
import ./state { database }
import ./wheel { WheelType }

pub fn add_routes(edit router: http.Router<Text>) {
  router.read("GET /wheel-types", list)
  router.read("GET /wheel-types/:id", show)

  // allow(mass-assignment): The head mechanic sets every field of a wheel type.
  router.write("POST /wheel-types", create)

  // allow(mass-assignment): The same goes here.
  router.write("PUT /wheel-types/:id", change)
}

data WheelTypeView is Json { id: Text, wheel_type: format.Flat<WheelType> }

fn view(id: Str, wheel_type: WheelType) -> WheelTypeView {
  WheelTypeView { id, wheel_type: format.Flat(wheel_type) }
}

fn check_limits(wheel_type: WheelType) {
  error.check(
    wheel_type.has_room_to_turn(),
    "each side's tension limits must be at least a quarter turn apart",
    code: "limits_too_close",
  )
}

fn create(caller: Staff<Text>, request: Request, wheel_type: WheelType) -> Response {
  check_limits(wheel_type)
  database.write(request, caller, (state, tx) => {
    id = tx.new_id()
    state.wheel_types.insert(id, wheel_type)
    Created(view(id, wheel_type)).respond()
  })
}

fn change(caller: Staff<Text>, request: Request, id: Str, wheel_type: WheelType) -> Response {
  check_limits(wheel_type)
  database.write(request, caller, (state, _) => {
    if not state.wheel_types.has(id) { fail error.not_found() }
    state.wheel_types.put(id, wheel_type)
    http.json_of(200, view(id, wheel_type))
  })
}

fn list(_: SignedIn<Text>, request: Request, wanted: Wanted) -> Page<WheelTypeView> {
  database.read(request, state => {
    page = state.wheel_types.all().page(wanted.from, wanted.limit, (id, row) => view(id, row))
    Page { items: page.items, next: page.next }
  })
}

fn show(_: SignedIn<Text>, id: Str) -> WheelTypeView {
  view(id, error.found(database.state().wheel_types.get(id)))
}
