// This takes random steps on the whole server, and after each one compares the standings, lists,
// numbers and mail with a plain history of each promise, read by the rules in NOTES.md.
import server/scenarios { Checkpoint, TestClient, anonymous, kill, start, wait }
import ./helpers/accounts { joined, signed_in }
import ./helpers/dates { moment_of }
import ./helpers/follow_up { marking, promised, reporting, standing_now }
import ./helpers/inbox { after_mail }
import ./helpers/reviews { number_of, rating_again }
import ./main { play }
import ./promise_figures
import ./standing { PromiseStanding }
import ./state { Outcome }
import ./to_put_right

type Person = ann | bo | owner

// No sum of these is within an hour of a due day's passing, or of 24 hours.
table Pause | length: Duration {
  short     | 7h
  long      | 28h
}

type Act = mark | report(Outcome?) | complain | rate_again | pause(Pause) | outage(Pause)

// The right person acts, unless `impostor` says who else tries to.
data Step { act: Act, is_anns: Bool, impostor: Person? }
type Steps = List<Step> where it.size <= 20

type Event = marked | reported(Outcome?)

data History {
  id: Text,
  customer: Person,
  passes_at: Moment,
  events: List<Event> = [],
  is_rated_again: Bool = false,
  is_past_due: Bool = false,
  complaint_mailed_at: Moment? = none,
}

fn History.report(self) -> Outcome? {
  if @events.last_where(it => it is :reported(_)) is some(:reported(outcome)) {
    outcome
  } else {
    none
  }
}

fn History.stands(self) -> PromiseStanding {
  if @report() == :received { return :kept }
  if @report() == :no_thanks { return :declined }
  if @report() == :not_received { return :not_received }
  if @events.has(:marked) { return :said_done }
  if @is_past_due { :overdue } else { :promised }
}

fn History.is_marked_since_complaint(self) -> Bool {
  @stands() is :not_received and @events.last() is some(:marked)
}

fn History.is_owed(self) -> Bool {
  @stands() is :promised | :overdue | :not_received and not @is_marked_since_complaint()
}

// Ann gave 1 star, and Bo gave 4.
fn History.is_counted(self) -> Bool {
  if @stands() is :said_done or @is_marked_since_complaint() { return true }
  @stands() is not :promised and @customer is :ann and not @is_rated_again
}

// The lists are in the order of Person.
type Model {
  clients: List<TestClient>,
  histories: List<History>,
  since: Checkpoint,
  mails: List<Int> = [0, 0, 0],
}

test "the server agrees with a plain history of each promise" (steps: Steps) with scenarios {
  set_time_limit(5m)
  play(() => {
    clients: List<TestClient> = [joined("ann"), joined("bo"), signed_in("owner")]
    (anns, bos) =
      (promised(clients[0], 1, due: "2027-02-28"), promised(clients[1], 4, due: "2027-03-02"))
    histories: List<History> = [
      History { id: anns, customer: :ann, passes_at: moment_of("2027-03-01T12:00:00Z") },
      History { id: bos, customer: :bo, passes_at: moment_of("2027-03-03T12:00:00Z") },
    ]

    var model = Model { clients, histories, since: after_mail() }
    for step in steps {
      model.take_step(step)
      model.pass_due_days()
      model.compare()
    }
  })
}

fn Model.take_step(edit self, step: Step) {
  edit history = @histories[if step.is_anns { 0 } else { 1 }]
  match step.act {
    :mark => {
      person = step.impostor else Person.owner
      is_allowed = person is :owner and history.is_owed()
      expect @clients[Int(person)].post_call(marking(history.id)).status()
        == if is_allowed { 200 } else { 403 }
      if not is_allowed { return }
      history.events.push(:marked)
      @mails[Int(history.customer)] += 1
    }
    :report(_) | :complain => {
      outcome: Outcome? = if step.act is :report(given) { given } else { :not_received }
      person = step.impostor else history.customer
      status = @clients[Int(person)].post_call(reporting(history.id, outcome)).status()
      is_early =
        outcome == :not_received and not history.events.has(:marked) and not history.is_past_due
      expect status == if person != history.customer { 403 } else if is_early { 400 } else { 200 }
      if status == 200 and history.add_report(outcome) { @mails[Int(Person.owner)] += 1 }
    }
    :rate_again => {
      if not history.is_rated_again {
        @clients[Int(history.customer)].send(rating_again(history.id, 5))
      }

      history.is_rated_again = true
    }
    :pause(pause) => wait(pause.length)
    :outage(pause) => {
      kill()
      wait(pause.length)
      start([])
    }
  }
}

// Returns whether the owner is mailed.
fn History.add_report(edit self, outcome: Outcome?) -> Bool {
  if outcome == @report() and not @is_marked_since_complaint() { return false }
  @events.push(:reported(outcome))
  if outcome != :not_received { return false }
  if @complaint_mailed_at is some(last) and Clock.now() - last < 24h { return false }
  @complaint_mailed_at = Clock.now()
  true
}

fn Model.pass_due_days(edit self) {
  for edit history in @histories {
    if history.is_past_due or Clock.now() < history.passes_at { continue }
    history.is_past_due = true
    if history.is_owed() { @mails[Int(Person.owner)] += 1 }
  }
}

fn Model.compare(self) {
  for history in @histories {
    expect standing_now(history.id) == history.stands()
    expect number_of(@clients[Int(history.customer)]) == if history.is_counted() { 1 } else { 0 }
  }

  expect @clients[Int(Person.owner)].send(Server.to_put_right.list()).map(it => copy it.id)
    == @histories.filter(it => it.is_owed()).map(it => copy it.id)

  figures = anonymous().send(Server.promise_figures.figures())
  expect figures.kept == @histories.count(it => it.stands() is :kept)
  expect figures.not_declined == @histories.count(it => it.stands() is not :declined)

  wait(1m)
  expect Person.all.map(it => Int(@since.outgoing_calls("MAIL {it.name}@example.com").size))
    == @mails
}
