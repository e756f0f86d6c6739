// The plan lives in the page's address, so that each print run can be bookmarked or sent. The
// browser also keeps the one that was changed last, for a visit that doesn't come by such a link.
import browser { window }
import router
import ./rules/link { read_plan, write_plan }
import ./rules/plan { Plan }

var origin = window.origin

pub fn link_to(plan: Plan) -> Text { "{@origin}{router.url.cut('?').0}?plan={write_plan(plan)}" }

pub fn put_in_address(plan: Plan) { router.replace("?plan={write_plan(plan)}") }

fn plan_in_address() -> Plan? { read_plan(try router.query("plan")) }

pub fn is_link_damaged() -> Bool {
  router.query("plan") is not none and plan_in_address() is none
}

pub fn load() -> Plan {
  plan_in_address() else read_plan(Storage.get(:local, "plan") else "") else Plan {}
}

pub fn save(plan: Plan) {
  // A plan that has only been loaded mustn't replace the one that someone was working on.
  was_changed = plan_in_address() is some(earlier) and earlier != plan
  put_in_address(plan)

  // If the storage is full, the address still has the plan.
  if was_changed { _ = Storage.set(:local, "plan", write_plan(plan)) }
}
