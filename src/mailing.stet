// The club's mail relay, and the mails that are sent through it.
import settings
import smtp
import server/email_codes
import server/http
import server/jobs
import server/mail
import server/password_reset
import ./state { database }

pub fn sender_from_settings() -> smtp.Address {
  settings.parsed("MAIL_FROM", text => smtp.Address.parse(text), "an email address")
    else fail settings.invalid("MAIL_FROM", "is needed")
}

pub fn relay_from_settings() -> mail.Relay {
  relay = mail.relay("SMTP")
  if settings.has("SMTP_LOGIN") { relay.with_login_from_env("SMTP_LOGIN") } else { relay }
}

pub fn add_senders(edit router: http.Router<Text>, sender: smtp.Address) {
  router.background(() => {
    email_codes.send_codes(database, (address, code) => send_join_code(sender, address, code))
  })

  router.background(() => {
    password_reset.mail_codes(
      sender.as_str(),
      database,
      reset_text,
      subject: "Reset your scoreboard password",
    )
  })
}

fn send_join_code(sender: smtp.Address, address: smtp.Address, code: Str) {
  message = smtp.Mail {
    sender: smtp.Mailbox { name: "", address: sender },
    to: [smtp.Mailbox { name: "", address }],
    subject: "Confirm your address",
    text: "Use this code within an hour to create your scoreboard account.\n\nCode: {code}",
  }

  jobs.require_sent(mail.try_send("", message))
}

fn reset_text(code: Str) -> Text {
  """
    Someone asked to reset your scoreboard password. If it wasn't you, ignore this mail.
    This code works once, within an hour.

    Code: {code}
    """
}
