// These find each route by themselves, including any that's added later.
import server/access_test { Customer }
import server/request_search
import server/scenarios { anonymous, as_user }
import server/two_worlds
import ./office {
  agree, extend, reef_award, set_holidays, staff, submit, take_back_date, unsubmit, with_server,
}

with scenarios

// All staff share everything, so each "customer" is the same office.
fn set_up_office(name: Str) -> Customer {
  set_holidays(["2027-07-30"])
  _ = staff().put(
    "/awards/reef",
    reef_award.replace("Coral", name).replace(`"roll"`, `"lead_days": [60], "roll"`),
  )
  _ = extend("2028-06-01", "2028-12-31")
  _ = staff().delete("/awards/reef/extensions/2028-12-31")
  _ = submit("final")
  _ = unsubmit("final")
  _ = agree("final", "2028-10-31")
  _ = take_back_date("final")
  Customer { people: [staff()] }
}

test "no route lets a stranger in" {
  set_time_limit(5m)
  access_test.run(with_server, set_up_office, [:shared("/*")])
}

test "a stranger can't tell that an award has been entered" {
  set_time_limit(120s)
  two_worlds.run(with_server, worlds => {
    set_holidays([])
    guesser = as_user("bo").with_header("authorization", "Bearer [REDACTED]")
    _ = worlds.secretly(owner: staff(), outsiders: [anonymous(), guesser], () => {
      staff().put("/awards/reef", reef_award.replace(`"roll"`, `"lead_days": [60], "roll"`))
    })

    for stranger in [anonymous(), guesser] {
      _ = stranger.post(
        "/awards/reef/extensions",
        `{"effective":"2028-06-01","new_end":"2028-12-31"}`,
      )
    }
  })
}

test "no sequence of requests breaks a rule or causes a panic" (seed: request_search.Seed) {
  request_search.run(with_server, seed, set_up_office)
}
