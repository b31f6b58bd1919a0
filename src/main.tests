// These find each route by themselves, including any that's added later.
import server/access_test { Customer }
import server/request_search
import server/scenarios { anonymous }
import ./office { extend, reef_award, set_holidays, staff, submit, unsubmit, with_server }

with scenarios

// All staff share everything, so each "customer" is the same office.
fn set_up_office(name: Str) -> Customer {
  set_holidays(["2027-07-30"])
  _ = staff().put(
    "/awards/reef",
    reef_award.replace("Coral", name).replace(`"roll"`, `"lead_days": [60], "roll"`),
  )
  _ = extend("2028-06-01", "2028-12-31")
  _ = staff().delete("/awards/reef/extensions/2028-12-31")
  _ = submit("final")
  _ = unsubmit("final")
  Customer { people: [staff()] }
}

test "no route lets a stranger in" {
  set_time_limit(5m)
  access_test.run(with_server, set_up_office, [:shared("/*")])
}

test "no sequence of requests breaks a rule or causes a panic" (seed: request_search.Seed) {
  request_search.run(with_server, seed, set_up_office)
}
