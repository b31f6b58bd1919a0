// Helpers for the tests that run the whole service on a simulated network, disk and clock. The
// clock starts on Monday 2027-03-01, just after 09:00 UTC.
import server/scenarios { TestClient, as_user }
import ./main

pub fn with_server(scene: fn()) {
  scenarios.run(main.main, settings: ["STAFF_TOKENS=ann:[REDACTED]"], scene)
}

pub fn staff() -> TestClient {
  as_user("ann").with_header("authorization", "Bearer [REDACTED]")
}
