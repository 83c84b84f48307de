// Mails followers when the marks that name their settlement change. Every minute, each follower
// who is due a mail gets a job. That holds no words, so each try goes by the river as it is then.
import error
import json { Json }
import smtp
import server/jobs
import server/mail
import server/members { Member }
import server/saved_state { Tx }
import ./account_mail
import ./letter
import ./mail_settings { Mailer }
import ./namings
import ./overview
import ./state { database, Naming, State }

// The least time between one person's mails about one settlement.
const spacing = 10m

data Follower { point_id: Text, user_id: Text }

Follower is Json { is_saved = true }

fn Follower.key(self) -> (Text, Text) { (@point_id, @user_id) }

data Outbox {}

Outbox is jobs.Queue {
  name = "follower_mail"
  Value = Follower
}

// `marks` are those that name the settlement now.
fn is_due(db: State, follower: Follower, member: Member?, marks: [Naming], now: Moment) -> Bool {
  follow = db.follows.get(follower.key()) else return false
  if db.mailed_at.get(follower.key()) is some(last) and is_recent(last, now) { return false }
  member?.disabled == false and not follow.has_been_told(marks)
}

// A time that's still to come is from before the clock was set back, and mustn't hold up a warning.
fn is_recent(mailed_at: Moment, now: Moment) -> Bool { 0s <= now - mailed_at < spacing }

// Runs until the server stops. Marks only change by themselves on the minute.
pub fn watch_marks() { jobs.every(database, "watch the marks", 1m, queue_due_mail) }

fn queue_due_mail(edit db: State, edit tx: Tx) {
  for (key, at) in db.mailed_at.all().to_list() {
    if not is_recent(at, tx.now) { db.mailed_at.remove(key) }
  }

  if db.follows.size() == 0 { return }
  shown = overview.shown_at(db, tx.now)
  for (point_id, user_id) in db.follows.all().keys() {
    follower = Follower { point_id, user_id }
    if not is_due(db, follower, tx.members.get(user_id), namings.of(shown, point_id), tx.now) {
      continue
    }

    // Each follow is an owner, so that it has one job at most, and holds up no other.
    owner: Text = "{point_id} {user_id}"
    if Outbox {}.count_for(tx, owner) == 0 { Outbox {}.add(edit tx, owner, follower) }
  }
}

// Runs until the server stops. `account_mail.send_links` logs what's wrong with the settings.
pub fn send_queued() {
  (mailer, site_url) = account_mail.read_settings() catch _ { return }
  options = jobs.Options { waits: jobs.doubling(1s, 1m), give_up: :not_ever }
  Outbox {}.run(database, :exact, job => send(mailer, site_url, job.value), record, options)
}

// Returns the marks in the mail that the relay took, or none if no mail is due after all.
fn send(mailer: Mailer, site_url: Href, follower: Follower) -> List<Naming>? {
  (db, member) = (database.state(), database.members().get(follower.user_id))
  now = Clock.now()
  shown = overview.shown_at(db, now)
  marks = namings.of(shown, follower.point_id)
  if not is_due(db, follower, member, marks, now) { return none }

  address = smtp.Address.parse_international((try member).name)
    else fail error.other("a follower's account has no email address")
  written = letter.about(shown, follower.point_id, db.is_practice, site_url)
  message = smtp.Mail {
    sender: smtp.Mailbox { name: "", address: mailer.sender },
    to: [smtp.Mailbox { name: "", address }],
    subject: written.subject,
    text: written.text,
  }

  jobs.require_sent(mail.try_send_smtp(mailer.relay, "", message))
  marks
}

fn record(edit db: State, edit tx: Tx, follower: Follower, sent: List<Naming>?) {
  marks = sent else return
  db.mailed_at.put(follower.key(), tx.now)
  _ = db.follows.update(follower.key(), follow => { follow.told = marks })
}
