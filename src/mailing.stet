// The club's mail relay, and the mails that are sent through it.
import settings
import smtp
import server/http
import server/mail
import server/password_reset
import ./state { database }

pub fn sender_from_settings() -> smtp.Address {
  settings.parsed("MAIL_FROM", text => smtp.Address.parse(text), "an email address")
    else fail settings.invalid("MAIL_FROM", "is needed")
}

pub fn relay_from_settings() -> mail.Relay {
  relay = mail.relay("SMTP")
  if settings.has("SMTP_LOGIN") { relay.with_login_from_env("SMTP_LOGIN") } else { relay }
}

pub fn add_senders(edit router: http.Router<Text>, sender: smtp.Address) {
  router.background(() => {
    password_reset.mail_codes(
      sender.as_str(),
      database,
      reset_text,
      subject: "Reset your scoreboard password",
    )
  })
}

fn reset_text(code: Str) -> Text {
  """
    Someone asked to reset your scoreboard password. If it wasn't you, ignore this mail.
    This code works once, within an hour.

    Code: {code}
    """
}
