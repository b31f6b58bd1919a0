import json
import server/scenarios { anonymous, power_loss, start }
import ./dates { on }
import ./office { staff, with_server }

with scenarios

test "a sponsor's holidays are sorted, replaced and kept through a power loss" {
  with_server(() => {
    expect staff().get("/sponsors/nsf").status() == 404
    expect staff().put("/sponsors/nsf", `{"name":"NSF","holidays":["2027-01-01"]}`).status() == 201

    replaced = `{"name":"NSF","holidays":["2027-12-24","2027-07-05","2027-12-24"]}`
    expect staff().put("/sponsors/nsf", replaced).status() == 200

    power_loss()
    start([])
    expect staff().get("/sponsors/nsf").json_at("holidays") == `["2027-07-05","2027-12-24"]`
  })
}

test "a bad id or date is refused" {
  with_server(() => {
    expect staff().put("/sponsors/n%20f", `{"name":"NSF","holidays":[]}`).status() == 400
    for holiday in ["2027-02-29", "1899-12-31", "3000-01-01", "July 4"] {
      reply = staff().put("/sponsors/nsf", "\{\"name\":\"NSF\",\"holidays\":[\"{holiday}\"]}")
      expect reply.status() == 400 and reply.text_at("field") == "holidays[0]"
    }
  })
}

test "holidays that close a whole month are refused" {
  with_server(() => {
    february = on("2027-02-01").through(on("2027-02-28"))
    body = json.object().put("name", "NSF").put("holidays", february).finish()
    reply = staff().put("/sponsors/nsf", body)
    expect reply.status() == 400 and reply.text_at("field") == "holidays"
  })
}

test "a stranger can't see or change a sponsor" {
  with_server(() => {
    stranger = anonymous().with_header("authorization", "Bearer [REDACTED]")
    expect stranger.put("/sponsors/nsf", `{"name":"NSF","holidays":[]}`).status() == 401
    expect anonymous().get("/sponsors/nsf").status() == 401
  })
}
