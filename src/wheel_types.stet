// The routes for wheel types.
import error
import format
import json { Json }
import server/http { Created, Reply, Request, Response, Staff }
import server/verbs { Verbs }
import ./state { database }
import ./wheel { WheelType }

pub fn add_routes(edit router: http.Router<Text>) { router.write("POST /wheel-types", create) }

data WheelTypeView is Json { id: Text, wheel_type: format.Flat<WheelType> }

fn view(id: Str, wheel_type: WheelType) -> WheelTypeView {
  WheelTypeView { id, wheel_type: format.Flat(wheel_type) }
}

fn check_limits(wheel_type: WheelType) {
  error.check(
    wheel_type.has_room_to_turn(),
    "each side's tension limits must be at least a quarter turn apart",
    code: "limits_too_close",
  )
}

fn create(caller: Staff<Text>, request: Request, wheel_type: WheelType) -> Response {
  check_limits(wheel_type)
  database.write(request, caller, (state, tx) => {
    id = tx.new_id()
    state.wheel_types.insert(id, wheel_type)
    Created(view(id, wheel_type)).respond()
  })
}
