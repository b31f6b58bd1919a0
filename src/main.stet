// Starts the service. README.md lists its settings and routes, and NOTES.md has its rules.
import cores
import settings
import smtp
import system
import tzdata
import zone { Zone }
import server/auth
import server/config
import server/http
import server/mail
import server/saved_state
import ./award_routes
import ./calendar_routes
import ./campus_relay { Relay }
import ./mailing
import ./outstanding
import ./reminder_routes
import ./reviews
import ./sponsor_routes
import ./state { database }
import ./upgrade

// Mail only leaves by the call that asks first whether it may be completed.
claim never uses Net.connect except [mail.try_send_smtp_if]
claim never uses mail.try_send_smtp_if except [mailing.send]

// Only staff have a token, and only the health check can be called without one.
claim before http.Router.adds(_, route, _) {
  route.entry is :credential or route.text == "GET /healthz"
}

fn add_routes(edit router: http.Router<Text>, relay: Relay, sender: smtp.Mailbox) {
  from relay

  sponsor_routes.add_routes(edit router)
  award_routes.add_routes(edit router)
  calendar_routes.add_routes(edit router)
  reminder_routes.add_routes(edit router)
  outstanding.add_routes(edit router)
  reviews.add_tasks(edit router, relay.mode)
  router.background(() => mailing.run(relay, sender))
  router.health("/healthz", () => true)
}

fn main() {
  system.private_file_modes()  // so that this machine's other users can't read what it saves
  host = settings.host("HOST") else "127.0.0.1"
  port = settings.port("PORT") else 8080
  staff = config.tokens_from_env("STAFF_TOKENS")
  office_zone =
    settings.parsed("TIME_ZONE", tzdata.load, "a zone such as America/Chicago") else Zone.new_utc()
  sender = campus_relay.sender_from_settings()
  http_config = http.Config { max_body: 65_536, logged_params: ["id"] }

  // Check the settings first, since opening the data may upgrade it, and that can't be undone.
  http_config.validate(host)
  campus_relay.check_trusted_roots()
  _ = Relay.from_settings()
  with settings.Given = settings.give(office_zone), saved_state.Store = database.open() {
    upgrade.add_cutoffs()
    cores.each(config.core_count(port), _ => {
      relay = Relay.from_settings()  // Its connections belong to one core.
      http.serve(
        host,
        port,
        http_config,
        request => auth.by_token(request.bearer(), staff),
        http.coded_errors,
        router => add_routes(edit router, relay, sender),
        store: database.upkeep(),
      )
    })
  }
}
