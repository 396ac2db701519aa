// The mail that shows that an address is someone's: a code to join, and a link to choose a
// password.
import calls
import logging
import smtp
import server/email_codes
import server/jobs
import server/mail
import server/members
import server/password_reset
import ./invitations
import ./letters
import ./mail_settings { Mailer }
import ./roles { Role }

// Keeps someone from waiting for a mail that can't come.
pub fn check_can_send() {
  _ = read_settings() catch _ { fail calls.forbidden("This site can't send email yet.") }
}

fn read_settings() -> (Mailer, Href) { (mail_settings.mailer(), mail_settings.site_url()) }

// Sends the codes to join until the server stops. `send_links` logs what's wrong with the settings.
pub fn send_codes<D: email_codes.Database>(database: D) {
  (mailer, _) = read_settings() catch _ { return }
  email_codes.send_codes(database, (address, code) => {
    send(
      mailer,
      address,
      "Your code to join",
      "{code}\n\nEnter that code within an hour. {closing}",
    )
  })
}

// Sends the links to choose a password until the server stops.
pub fn send_links<D: members.Database>(database: D) {
  (mailer, site_url) = read_settings() catch e {
    logging.warn("nobody can join, be invited or reset a password, since mail can't be sent: {e}")
    return
  }

  // `mail_codes` can't word an invitation by its role.
  password_reset.send_codes(
    database,
    (member, code) => send_link(mailer, site_url, member, code),
    invitation_lifetime: invitations.lifetime,
    goes_to_name: true,
  )
}

fn send_link(mailer: Mailer, site_url: Href, member: members.Member, code: Str) {
  address = letters.address_of(member)
  (subject, opening) = link_wording(member.invited, roles.with_rank(member.role))
  limit = if member.invited { "a week of being invited" } else { "an hour" }

  // A browser doesn't send what follows the # to any server, so the code stays out of access logs.
  link: Href = "{site_url}/reset#{code}"
  text: Text = "{link}\n\n{opening}To choose a password, open that link within {limit}. {closing}"
  send(mailer, address, subject, text)
}

table link_wording(is_invited: Bool, role: Role) -> (Str, Str) {
  false | _         => ("Reset your password", "")
  true  | :customer => ("You're invited", "")
  true  | :owner    => ("You're invited to be an owner", owner_notice)
}

const owner_notice =
  "You're invited to be an owner. An owner answers reviews, and can't write any.\n\n"

const closing = "If you didn't expect this email, ignore it.\n"

// If this fails, it's called again later.
fn send(mailer: Mailer, address: smtp.Address, subject: Str, text: Str) {
  message = letters.compose(mailer, address, subject, text)
  with mail.Transport = mailer.relay { jobs.require_sent(mail.try_send("", message)) }
}
