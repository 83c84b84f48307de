// Mails followers when the marks that name their settlement change. Every minute, each follower
// who is due a mail gets a job. That holds no words, so each try goes by the river as it is then.
import error
import json { Json }
import logging
import smtp
import server/jobs
import server/mail
import server/members { Member }
import server/rules
import server/saved_state { Tx }
import ./account_mail
import ./letter
import ./mail_settings { Mailer }
import ./namings
import ./overview
import ./recent_overview { Keeper, RecentOverview }
import ./state { database, Follow, Naming, State }

// The least time between one person's mails about one settlement.
const spacing = 10m

// Trying sooner would pester a relay that has refused a mail, or flood someone with copies of one
// that it never confirms. With the time limits, this keeps tries under ten minutes apart.
const pause_after_failure = 4m
const time_limits = mail.Options { final_reply_timeout: 3m }

data Follower { point_id: Text, user_id: Text }

Follower is Json { is_saved = true }

fn Follower.key(self) -> (Text, Text) { (@point_id, @user_id) }

data Outbox {}

Outbox is jobs.Queue {
  name = "follower_mail"
  Value = Follower
}

// `marks` are those that name the settlement now.
fn is_due(db: State, follower: Follower, member: Member?, marks: [Naming], now: Moment) -> Bool {
  spec saved = db.follows.row((follower.point_id, follower.user_id))
  spec wait = (db.paused_until.row((follower.point_id, follower.user_id)) else now) - now
  spec is_active = member is some(account) and not account.disabled
  claim result
    == (saved is some(row)
      and is_active
      and (wait <= 0s or wait > 10m + 10s)
      and (row.is_unsure or any mark: Naming { marks.has(mark) != row.told.has(mark) }))

  follow = db.follows.get(follower.key()) else return false
  if db.paused_until.get(follower.key()) is some(end) and is_paused(end, now) { return false }
  member?.disabled == false and not follow.has_been_told(marks)
}

// A longer pause is from before the clock was set back, and mustn't hold up a warning. The extra
// seconds are for a clock that has only been nudged.
fn is_paused(end: Moment, now: Moment) -> Bool { 0s < end - now <= spacing + 10s }

// Runs until the server stops. Marks only change by themselves on the minute.
pub fn watch_marks() { jobs.every(database, "watch the marks", 1m, queue_due_mail) }

fn queue_due_mail(edit db: State, edit tx: Tx) {
  for (key, end) in db.paused_until.all().to_list() {
    if not is_paused(end, tx.now) { db.paused_until.remove(key) }
  }

  if db.follows.size() == 0 { return }
  shown = overview.shown_at(db, tx.now)
  for (point_id, user_id) in db.follows.all().keys() {
    follower = Follower { point_id, user_id }
    if not is_due(db, follower, tx.members.get(user_id), namings.of(shown, point_id), tx.now) {
      continue
    }

    // Each follow is an owner, so that it has one job at most, and holds up no other.
    owner: Text = "{point_id} {user_id}"
    if Outbox {}.count_for(tx, owner) == 0 { Outbox {}.add(edit tx, owner, follower) }
  }
}

// Runs until the server stops. `account_mail.send_links` logs what's wrong with the settings.
pub fn send_queued() {
  (mailer, site_url) = account_mail.read_settings() catch _ { return }

  // `:one_peer` tries fewer at once while the relay turns connections away. The usual eight at most
  // would let a few addresses that hang hold up the rest.
  options = jobs.Options { waits: [5s, 10s, 15s, 30s, 1m], give_up: :not_ever, max_concurrent: 100 }
  with RecentOverview = Keeper() {
    Outbox {}.run(database, :one_peer, job => send(mailer, site_url, job.value), record, options)
  }
}

type Outcome = not_due | taken(marks: List<Naming>) | failed(is_unsure: Bool)

// `release` is asked when the relay has all of a mail but its last line. It's never asked if the
// relay can't be reached, or turns the mail away before that.
type LastCheck = not_reached | still_due | no_longer_due

// This fails if the relay can't be reached, and the queue then tries again within a minute.
fn send(mailer: Mailer, site_url: Href, follower: Follower) -> Outcome {
  claim if succeeds and result is :taken(_) { mail.try_send_smtp_if returned :done(_) }

  DueMail { message, marks, was_unsure } = compose(mailer, site_url, follower) else return :not_due
  var last_check = LastCheck.not_reached
  verdict = mail.try_send_smtp_if(mailer.relay, "", message, options: time_limits, () => {
    may_go = database.change(rules.no_caller(), (db, tx) => release(edit db, tx, follower, marks))
    last_check = if may_go { :still_due } else { :no_longer_due }
    may_go
  })

  if last_check is :no_longer_due { return :not_due }
  match verdict {
    :done(_) => :taken(marks)
    :busy(e) if last_check is :not_reached => fail e
    :busy(e) | :retry(e) | :give_up(e, _) | :outcome_unknown(e) => {
      logging.warn("a follower's mail will be tried again: {e}")
      :failed(was_unsure or verdict is :outcome_unknown(_))
    }
  }
}

// `marks` are those that the message tells of. `was_unsure` says that an earlier mail may have
// gone, which stays in doubt if this one fails.
data DueMail { message: smtp.Mail, marks: List<Naming>, was_unsure: Bool }

// Returns none if no mail is due after all.
fn compose(mailer: Mailer, site_url: Href, follower: Follower) -> DueMail? {
  (db, member, now) = (database.state(), database.members().get(follower.user_id), Clock.now())
  shown = RecentOverview.shown_at(db, now)
  marks = namings.of(shown, follower.point_id)
  if not is_due(db, follower, member, marks, now) { return none }

  address = smtp.Address.parse_international((try member).name)
    else fail error.other("a follower's account has no email address")
  written = letter.about(shown, follower.point_id, site_url)
  message = smtp.Mail {
    sender: smtp.Mailbox { name: "", address: mailer.sender },
    to: [smtp.Mailbox { name: "", address }],
    subject: written.subject,
    text: written.text,
  }

  DueMail { message, marks, was_unsure: db.follows.get(follower.key())?.is_unsure == true }
}

// Says whether the mail may still go. From here until `record`, a crash would leave it unclear
// whether it went.
fn release(edit db: State, tx: Tx, follower: Follower, marks: [Naming]) -> Bool {
  claim result == is_due(old db, follower, tx.members.get(follower.user_id), marks, tx.now)
  claim if result { db.follows.row(follower.key())?.is_unsure == true }

  is_due(db, follower, tx.members.get(follower.user_id), marks, tx.now)
    and db.follows.update(follower.key(), follow => { follow.is_unsure = true })
}

// A follow that was begun again since `release` isn't unsure, and keeps its fresh start.
fn record(edit db: State, edit tx: Tx, follower: Follower, outcome: Outcome) {
  spec before = (old db).follows.row(follower.key())
  claim if outcome is :taken(marks) {
    db.paused_until.row(follower.key()) == old tx.now + 10m
      and db.follows.row(follower.key())
        == if before?.is_unsure == true { some(Follow { told: marks }) } else { before }
  }

  // A failure never passes for a mail that went, and doubt about one isn't forgotten.
  claim if outcome is not :taken(_) { db.follows.row(follower.key())?.told == before?.told }
  claim if outcome is :failed(true) { db.follows.row(follower.key()) == before }
  claim if outcome is :failed(false) { db.follows.row(follower.key())?.is_unsure != true }

  key = follower.key()
  match outcome {
    :not_due => {}
    :taken(marks) => {
      db.paused_until.put(key, tx.now + spacing)
      if db.follows.get(key)?.is_unsure == true { db.follows.put(key, Follow { told: marks }) }
    }
    :failed(is_unsure) => {
      db.paused_until.put(key, tx.now + pause_after_failure)
      if not is_unsure {
        _ = db.follows.update(key, follow => { follow.is_unsure = false })
      }
    }
  }
}
