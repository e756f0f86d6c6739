// The plan lives in the page's address, so that each print run can be bookmarked or sent. The
// browser also keeps the last one, for a visit that doesn't come by such a link.
import browser { window }
import router
import ./rules/link { read_plan, write_plan }
import ./rules/plan { Plan }

var origin = window.origin

pub live link_to_share = "{@origin}{router.url}"

pub fn is_link_damaged() -> Bool {
  router.query("plan") is some(text) and read_plan(text) is none
}

pub fn load() -> Plan {
  linked = read_plan(router.query("plan") else "")
  linked else read_plan(Storage.get(:local, "plan") else "") else Plan {}
}

pub fn save(plan: Plan) {
  text = write_plan(plan)
  router.replace("?plan={text}")

  // If the storage is full, the address still has the plan.
  _ = Storage.set(:local, "plan", text)
}
