// A bicycle shop with twelve reviews, for the scenes that read figures and lists back. Tom has two
// unhappy reviews, Daniel went from 3 stars to 4, and Leo from 2 to 3, since each of those is easy
// to miscount.
import calls { Edit, Seen }
import server/scenarios { TestClient, wait }
import ../answers
import ../business { Profile }
import ../second_word { SecondWord }
import ../state { Remedy, SomeWords, Stars, Subject, Words }
import ./accounts { joined, signed_in }
import ./dates { day_of }
import ./reviews { post_review, story, usual_due_day }

data Sample {
  customer: Text,
  subject: Subject,
  first: (Stars, SomeWords),
  answer: (Remedy, SomeWords)? = none,
  second: (Stars, Words)? = none,
}

const samples: List<Sample> = [
  Sample {
    customer: "Priya",
    subject: "Puncture",
    first: (5, "In and out in fifteen minutes, and they showed me how to do it myself."),
    answer: (:thanks, "Thank you, Priya. Happy riding!"),
  },
  Sample {
    customer: "Sofia",
    subject: "Child's seat",
    first: (4, "Fitted well, if a bit slowly."),
  },
  Sample {
    customer: "Tom",
    subject: "Brake service",
    first: (1, "The brakes squealed worse than when I brought the bike in."),
    answer: (:redo, "I'm sorry, Tom. Bring it back and I'll do them again myself."),
    second: (5, "Silent now, and they stop on a coin."),
  },
  Sample {
    customer: "Hannah",
    subject: "Annual tune-up",
    first: (2, "Promised for Friday, ready on Wednesday. I missed my weekend trip."),
    answer: (:refund, "We overbooked and should have called you. I've refunded the labor."),
    second: (4, "The money was back the same day, and the bike does ride well."),
  },
  Sample {
    customer: "Daniel",
    subject: "New chain",
    first: (3, "Good work, but it cost more than the quote."),
    answer: (:explanation, "The cassette was worn too, and would have ruined the new chain."),
    second: (4, ""),
  },
  Sample {
    customer: "Leo",
    subject: "Bar tape",
    first: (2, "It began to unwind after two rides."),
    answer: (:redo, "That shouldn't happen. We'll wrap it again while you wait."),
    second: (3, "It's holding, though it looks a bit lumpy."),
  },
  Sample {
    customer: "Tom",
    subject: "Mudguards",
    first: (2, "The back one rubs on the tire."),
    answer: (:redo, "Five minutes' work. Come by any time."),
    second: (4, "Sorted on the spot."),
  },
  Sample {
    customer: "Elena",
    subject: "Bike fitting",
    first: (5, "No more sore knees. A marvel."),
  },
  Sample {
    customer: "Yusuf",
    subject: "Gear adjustment",
    first: (2, "It still slips out of third on every hill."),
    answer: (:redo, "It sounds like a bent hanger. Bring it in, and we'll put it right for free."),
  },
  Sample {
    customer: "Marcus",
    subject: "Wheel truing",
    first: (1, "The wheel is straight, but there's a new scratch down the fork."),
    answer: (:discount, "We can't tell how that happened, but your next service is half price."),
    second: (2, "Polite enough, but a discount doesn't mend the paint."),
  },
  Sample {
    customer: "Ruth",
    subject: "Battery check",
    first: (1, "I waited forty minutes past my appointment, and nobody said a word."),
  },
  Sample {
    customer: "Grace",
    subject: "New tires",
    first: (2, "The rear tire split along its side after a week of commuting."),
    answer: (:replacement, "That's a faulty tire. I'll fit a better pair, and collect the bike."),
    second: (5, "They fetched it from my office and had it back by five. I'm staying."),
  },
]

pub fn open_bike_shop() {
  owner = signed_in("owner")
  profile = Profile {
    name: "Spoke & Sprocket",
    about: "Bicycle repairs on Mill Lane. If we get it wrong, tell us, and we'll put it right.",
  }

  _ = owner.send(Server.business.describe(Edit.of(owner.send(Server.business.profile()), profile)))
  var customers = Map<Text, TestClient>()
  for index, sample in samples {
    if not customers.has(sample.customer) { customers[sample.customer] = joined(sample.customer) }
    customer = customers.get(sample.customer) else never
    play_out(sample, customer, owner, "2027-02-{index + 15}")
    wait(1h)
  }
}

fn play_out(sample: Sample, customer: TestClient, owner: TestClient, day: Str) {
  id = post_review(customer, sample.first.0, day, subject: sample.subject, words: sample.first.1)
  if sample.answer is some((remedy, words)) {
    due = usual_due_day(remedy).map(day_of)
    owner.send(Server.answers.send(Seen.of(story(id).opening), remedy, words, due))
  }

  if sample.second is some((stars, words)) {
    customer.send(Server.second_word.give(id, SecondWord { stars, words }))
  }
}
