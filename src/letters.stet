// Addressing and building a mail, for account_mail.stet and review_mail.stet.
import error
import smtp
import server/jobs
import server/members
import ./mail_settings { Mailer }

// If their address can't be mailed, this fails so that the job isn't tried again.
pub fn address_of(member: members.Member) -> smtp.Address {
  smtp.Address.parse_international(member.name) else fail jobs.give_up(error.other("bad address"))
}

pub fn compose(mailer: Mailer, address: smtp.Address, subject: Str, text: Str) -> smtp.Mail {
  smtp.Mail {
    sender: smtp.Mailbox { name: "", address: mailer.sender },
    to: [smtp.Mailbox { name: "", address }],
    subject,
    text,
  }
}
