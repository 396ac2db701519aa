// The claims stop at the exports. This takes random steps on the whole server, and after each one
// compares what a visitor reads with a plain list that's kept by the rules in NOTES.md.
import calls { Edit, Seen }
import server/scenarios { TestClient, anonymous, kill, start }
import ./answers
import ./first_word { FirstWord }
import ./helpers/accounts { joined, signed_in }
import ./helpers/characters { is_listed }
import ./helpers/dates { day_of }
import ./helpers/reviews {
  newest_stories, story, typed_review, usual_due_day, withdrawing, writing,
}
import ./main { play }
import ./scoreboard
import ./second_word { SecondWord }
import ./state { NewWords, Remedy, SomeWords, Stars }

type Person = ann | bo | owner
type Day = Int where 1 <= it <= 6  // of February

type Act =
  | write(Stars, Day)
  | revise(Stars, Day)
  | withdraw
  | answer(Remedy)
  | rate_again(Stars)
  | restart

// `pick` chooses among the reviews that there are.
data Step { person: Person, act: Act, pick: u8, words: SomeWords }
type Steps = List<Step> where it.size <= 16

data PlainReview {
  id: Text,
  customer: Person,
  first: FirstWord,
  answer: (Remedy, Text)? = none,
  second: SecondWord? = none,
}

// `clients` are in the order of Person, and `reviews` are oldest first.
type Model { clients: List<TestClient>, reviews: List<PlainReview> = [] }

// These leave a review at each stage.
const opening_steps: List<Step> = [
  Step { person: :ann, act: :write(1, 1), pick: 0, words: " They <b>squeak</b>.\n\"Loudly\" 🚲 " },
  Step { person: :bo, act: :write(2, 1), pick: 0, words: "Late." },
  Step { person: :ann, act: :write(4, 2), pick: 0, words: "Better." },
  Step { person: :ann, act: :write(4, 3), pick: 0, words: "\u{200e}" },
  Step { person: :ann, act: :revise(4, 2), pick: 2, words: " \u{3164}\u{2800}" },
  Step { person: :owner, act: :answer(:redo), pick: 0, words: "Bring it back." },
  Step { person: :owner, act: :answer(:refund), pick: 1, words: "It's on us." },
  Step { person: :ann, act: :rate_again(5), pick: 0, words: "Silent." },
]

test "the server agrees with a plain list of reviews" (steps: Steps) with scenarios {
  set_time_limit(5m)
  play(() => {
    var model = Model { clients: [joined("ann"), joined("bo"), signed_in("owner")] }
    for step in opening_steps + steps {
      model.take_step(step)
      model.compare_reviews()
      model.compare_averages()
    }
  })
}

fn is_unseen(words: Str) -> Bool {
  for c in words.chars {
    if not is_listed(Int(c)) { return false }
  }

  true
}

fn Step.first_word(self, stars: Stars, day: Day) -> FirstWord {
  FirstWord { ..typed_review(stars, "2027-02-0{day}"), subject: "Job {@pick}", words: @words }
}

fn Model.take_step(edit self, step: Step) {
  match step.act {
    :restart => {
      kill()
      start([])
    }
    :write(stars, day) => @write(step.person, step.first_word(stars, day))
    else => if not @reviews.is_empty() { @change(Int(step.pick) % @reviews.size, step) }
  }
}

fn Model.write(edit self, customer: Person, first: FirstWord) {
  theirs = @reviews.filter(it => it.customer == customer)
  is_allowed = customer is not :owner
    and theirs.size < 5
    and theirs.all(it => it.first.day != first.day)
    and not is_unseen(first.words)
  client = @clients[Int(customer)]
  id = client.send(writing(client, first)) catch refusal {
    expect not is_allowed and refusal.kind is :invalid | :forbidden
    return
  }

  expect is_allowed
  @reviews.push(PlainReview { id, customer, first })
}

fn Model.change(edit self, at: Int, step: Step) {
  (client, was) = (copy @clients[Int(step.person)], copy @reviews[at])
  (is_theirs, is_answered) = (was.customer == step.person, was.answer is not none)
  match step.act {
    :revise(stars, day) => {
      first = step.first_word(stars, day)
      is_taken = @reviews.any(
        it => it.id != was.id and it.customer == was.customer and it.first.day == first.day
      )
      status =
        client.post_call(Server.first_word.revise(was.id, Edit.of(was.first, first))).status()
      expect status
        == if not is_theirs or is_answered {
          403
        } else if is_taken or is_unseen(first.words) {
          400
        } else {
          200
        }

      if status == 200 { @reviews[at].first = first }
    }
    :withdraw => {
      status = client.post_call(withdrawing(was.id)).status()
      expect status == if is_theirs and not is_answered { 200 } else { 403 }
      if status == 200 { @reviews.remove(at) }
    }
    :answer(remedy) => {
      // No call can be made with words that don't fit their type.
      expect (NewWords.of(step.words) is none) == is_unseen(step.words)
      if is_unseen(step.words) { return }
      due = usual_due_day(remedy).map(day_of)
      status = client.post_call(
        Server.answers.send(Seen.of(story(was.id).opening), remedy, step.words, due)
      ).status()
      expect status == if step.person is :owner and not is_answered { 200 } else { 403 }
      if status == 200 { @reviews[at].answer = (remedy, step.words) }
    }
    :rate_again(stars) => {
      second = SecondWord { stars, words: step.words }
      status = if was.second is some(earlier) {
        client.post_call(Server.second_word.revise(was.id, Edit.of(earlier, second))).status()
      } else {
        client.post_call(Server.second_word.give(was.id, second)).status()
      }

      expect status == if is_theirs and is_answered { 200 } else { 403 }
      if status == 200 { @reviews[at].second = second }
    }
    :write(_, _) | :restart => panic("that step isn't about a saved review")
  }
}

// Two customers can write ten reviews, which fit on one page.
fn Model.compare_reviews(self) {
  shown = newest_stories().map(it => PlainReview {
    id: it.opening.id,
    customer: Person.from_name(it.customer) else panic("nobody has that name"),
    first: FirstWord {
      subject: it.opening.visit.subject,
      day: it.opening.visit.day,
      stars: it.opening.first.stars,
      words: it.opening.first.words,
    },
    answer: it.answer.map(answer => (answer.remedy, copy answer.words)),
    second: it.second.map(second => SecondWord { stars: second.stars, words: second.words }),
  })

  expect shown == @reviews.reversed()
}

fn Model.compare_averages(self) {
  board = anonymous().send(Server.scoreboard.figures())
  expect board.review_count == @reviews.size
  expect board.first_average == @in_tenths(it => it.first.stars)
  expect board.final_average == @in_tenths(it => it.second?.stars else it.first.stars)
}

fn Model.in_tenths(self, stars_of: fn(PlainReview) -> Int) -> Int? {
  (F64(@reviews.sum(stars_of) * 10) / F64(@reviews.size)).round().to_int()
}
