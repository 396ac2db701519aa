// One review, and whatever its reader may do with it.
import ../../src/account
import ../../src/contacts
import ../../src/feed
import ../../src/promises { LatestMark }
import ./answer_form { AnswerForm }
import ./contact_panel { ContactPanel }
import ./first_word_forms { FirstWordPanel }
import ./layout { Shell }
import ./promise_forms { MarkPanel, ReportPanel }
import ./second_word_forms { SecondWordPanel }
import ./story_card { StoryCard }

view ReviewScreen(id: Text) at "/reviews/{id}" in Shell {
  live me = await Server.account.me()
  live page = await Server.feed.one(id)
  live contact = await Server.contacts.for_review(id)
  live story = @page.story

  <title>"{@story.customer}'s review: {@story.opening.visit.subject}"</title>
  <main class="flow">
    <h1>"{@story.customer}'s review"</h1>
    <StoryCard story={@story}/>
    if @me is none {
      <p class="muted">
        "Is this your review, or your business? "
        <a href="/sign-in?review={id}">"Sign in to have your say"</a>
      </p>
    }
    <FirstWordPanel opening={@story.opening} allowed={@page.allowed}/>
    if @page.allowed.has(:answer) {
      <AnswerForm customer={@story.customer} opening={@story.opening}/>
    }
    if @page.may_mark {
      <MarkPanel
        customer={@story.customer}
        latest={LatestMark { review_id: id, at: @story.promise?.marked_at }}
      />
    }
    if not @page.may_report.is_empty() {
      <ReportPanel id={id} given={@story.promise?.report?.outcome} offered={@page.may_report}/>
    }
    if @page.allowed.has(:rate_again) { <SecondWordPanel id={id} given={@story.second}/> }
    if @contact is some(card) {
      <ContactPanel id={id} customer={@story.customer} card={card}/>
    }
  </main>
}
