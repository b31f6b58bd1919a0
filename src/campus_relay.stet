// The campus mail relay, as the settings describe it.
import settings
import smtp
import server/config
import server/mail

// In a trial, under SMTP=log, the relay prints each mail instead of sending it.
pub type Mode = real | trial

pub type Relay { pub readonly mode: Mode, pub readonly transport: mail.Relay }

pub fn Relay.from_settings() -> Relay {
  mode: Mode = if settings.text("SMTP") is some(name) and name == "log" { :trial } else { :real }
  Relay { mode, transport: transport_from_settings() }
}

fn transport_from_settings() -> mail.Relay {
  // A login is never ignored. Either none is set, or the relay is given it.
  claim if succeeds {
    settings.has("SMTP_LOGIN") returned false or mail.Relay.with_login_from_env returned _
  }

  if settings.bool("SMTP_TLS") == some(false) {
    if settings.has("SMTP_LOGIN") {
      fail settings.invalid("SMTP_LOGIN", "a login needs TLS, but SMTP_TLS is false")
    }

    return mail.relay_plain("SMTP")
  }

  relay = mail.relay("SMTP")
  if settings.has("SMTP_LOGIN") { relay.with_login_from_env("SMTP_LOGIN") } else { relay }
}

pub fn sender_from_settings() -> smtp.Mailbox {
  address = settings.parsed("MAIL_FROM", smtp.Address.parse, "an email address")
    else fail settings.invalid("MAIL_FROM", "it isn't set")
  smtp.Mailbox { name: "Research Office", address }
}

// TLS reads SSL_CERT_FILE by itself, but not until there's mail to send, and then blames the relay.
pub fn check_trusted_roots() {
  roots = settings.path("SSL_CERT_FILE") else return
  _ = config.load_trust(roots) catch e { fail settings.invalid("SSL_CERT_FILE", "{e}") }
}
