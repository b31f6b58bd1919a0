import server/scenarios { becomes_true, count_files_containing, run_command, start_command }
import ./main

with scenarios

const usual_settings: [Str] = [
  "STAFF_TOKENS=ann:ann-0123456789abcdef",
  "SMTP=relay.uni.example:587",
  "MAIL_FROM=research@uni.example",
  "PORT=8090",
]

// Starts the service on an empty disk, with one setting that's wrong. The error has to name that
// setting, or else give `reason`.
fn expect_stop_before_data(wrong: Str, reason: Str? = none) {
  scenarios.run(main.main, autostart: false, settings: usual_settings, () => {
    ended = run_command(wrong)
    expect ended.exit_code != 0 and ended.stderr.contains(reason else wrong.cut('=').0)
    expect count_files_containing("") == 0
  })
}

test "a relay with no port stops the service before it opens its data" {
  expect_stop_before_data("SMTP=relay.uni.example")
}

// A scene's TLS takes any file of roots without reading it, so test/relay_tls.py has SSL_CERT_FILE.
test "no setting that's missing or wrong lets the service open its data" {
  expect_stop_before_data(
    each(
      "STAFF_TOKENS=",
      "STAFF_TOKENS=ann",
      "SMTP=",
      "SMTP=relay.uni.example:none",
      "MAIL_FROM=",
      "MAIL_FROM=research",
      "SMTP_LOGIN=office:secret",
      "SMTP_TLS=flase",
      "TIME_ZONE=Chicago",
      "HOST=no/host",
      "PORT=80800",
      "HOSTS=no/host",
    )
  )
}

test "a login for another host stops the service before it opens its data" {
  expect_stop_before_data("SMTP_LOGIN=office:secret@other.example", reason: "for another host")
}

fn expect_login_refused(settings: Str) {
  scenarios.run(main.main, autostart: false, settings: usual_settings, () => {
    process = start_command(settings)
    expect becomes_true(1m, () => process.exit_code() is not none)
    printed = process.stdout() + process.stderr()
    expect process.exit_code() != 0 and not printed.contains("secret")
    expect printed.contains("SMTP_LOGIN") and printed.contains("SMTP_TLS")
    expect count_files_containing("") == 0
  })
}

test "a login without TLS stops the service before it opens its data" {
  expect_login_refused("SMTP=localhost:2525 SMTP_TLS=false SMTP_LOGIN=office:secret@localhost")
}

test "a login without TLS is refused, whatever the relay and the login are" {
  relay = each("localhost:2525", "relay.uni.example:587", "log", "no-port", "")
  login = each("office:secret@localhost", "secret")
  expect_login_refused("SMTP={relay} SMTP_TLS={each("false", "OFF")} SMTP_LOGIN={login}")
}
