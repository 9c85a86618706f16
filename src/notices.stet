// Tells a student by email that there's news on their case. Mail isn't private, so it never says
// what the news is.
import error
import smtp
import server/backend { Tx }
import server/jobs
import server/mail
import ./mail_settings
import ./state { database }

// Each job holds a student's id.
data Notices {}

Notices is jobs.Queue { name = "case_notices" }

pub fn add(edit tx: Tx, student_id: Str) { Notices {}.add(edit tx, "students", student_id) }

// Runs until the server stops. If the mail settings are wrong, account_mail logs why, and the
// notices wait.
pub fn send_all() {
  (mailer, site_url) = (mail_settings.mailer(), mail_settings.site_url()) catch _ { return }
  Notices {}.run_calls(database, :one_peer, job => send(mailer, site_url, job))
}

fn send(mailer: mail_settings.Mailer, site_url: Href, job: jobs.Job<Text>) {
  student = database.members().get(job.value) else return
  if student.disabled { return }
  address = smtp.Address.parse_international(student.name)
    else fail jobs.give_up(error.other("a student's address can't be mailed"))

  link: Href = "{site_url}/my-case"
  message = smtp.Mail {
    sender: smtp.Mailbox { name: "", address: mailer.sender },
    to: [smtp.Mailbox { name: "", address }],
    subject: "News about your fee waiver",
    text: "There's news about your fee waiver. Sign in to read it:\n\n{link}\n",
  }

  with mail.Transport = mailer.relay {
    jobs.require_sent(mail.try_send(job.idempotency_key, message))
  }
}
