// Reading the mail that a scene's server sends. `name` is the start of an address at example.com.
import server/scenarios { Checkpoint, becomes_true, checkpoint, last_as_reply, wait }

// Lets any mail that's on its way arrive first.
pub fn after_mail() -> Checkpoint {
  wait(1m)
  checkpoint()
}

pub fn mails_to(name: Str, since: Checkpoint) -> Int {
  wait(1m)
  since.outgoing_calls("MAIL {name}@example.com").size
}

pub fn last_mail_to(name: Str, since: Checkpoint) -> Text {
  last_as_reply(since.outgoing_calls("MAIL {name}@example.com")).body
}

pub fn mailed_code(name: Str, since: Checkpoint) -> Text {
  code_mailed_to("{name}@example.com", since)
}

// Returns the code in the newest mail to them, which starts with that or with a link that ends in
// it.
pub fn code_mailed_to(email: Str, since: Checkpoint) -> Text {
  to_them: Text = "MAIL {email.lower_ascii()}"
  expect becomes_true(20s, () => not since.outgoing_calls(to_them).is_empty())
  line = copy last_as_reply(since.outgoing_calls(to_them)).body.lines()[0]
  Text(line.cut('#').1 else line)
}
