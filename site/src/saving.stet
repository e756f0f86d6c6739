// The plan lives in the page's address, so that each print run can be bookmarked or sent. The
// browser also keeps a plan for a visit that doesn't come by such a link, by the rules in keeping.
import browser { window }
import router
import ./rules/keeping
import ./rules/link { read_plan, write_plan }
import ./rules/plan { Plan }

var origin = window.origin

// This tab's plan as it was last saved, by which a change is told from a look.
var last_saved: Plan? = none

pub fn link_to(plan: Plan) -> Text { "{@origin}{router.url.cut('?').0}?plan={write_plan(plan)}" }

fn plan_in_address() -> Plan? { read_plan(try router.query("plan")) }

pub fn kept_plan() -> Plan? { read_plan(try Storage.get(:local, "plan")) }

// This is false if the storage is full. The address still has the plan.
pub fn keep(plan: Plan?) -> Bool { Storage.set(:local, "plan", plan.map(write_plan)) }

pub fn is_link_damaged() -> Bool {
  router.query("plan") is not none and plan_in_address() is none
}

pub fn load() -> Plan { plan_in_address() else kept_plan() else Plan {} }

pub fn save(plan: Plan) {
  router.replace("?plan={write_plan(plan)}")

  // A plan that has only been loaded mustn't replace the one that someone was working on.
  if @last_saved is some(earlier) and earlier != plan {
    _ = keep(keeping.after_change(kept_plan(), plan, none))
  }

  mark_as_saved(plan)
}

// The browser needs nothing more of this plan, so saving it will change only the address.
pub fn mark_as_saved(plan: Plan) { @last_saved = plan }
