// A review's three parts, side by side.
import avatar { Avatar }
import icons { Icon }
import locale
import widgets/relative_time { RelativeTime }
import ../../src/feed { Reply, Story }
import ../../src/recovery { Recovery }
import ../../src/standing { Progress }
import ../../src/state { Rating }
import ./promise_progress { PromiseProgress }
import ./stars { StarRow }
import ./wording

// `children` go at the end of the card's heading.
pub view StoryCard(story: Story, children: view()) {
  live visit = story.opening.visit

  <article class="story">
    <header>
      <Avatar name={story.customer}/>
      <hgroup>
        <h3><a href="/reviews/{story.opening.id}">{@visit.subject}</a></h3>
        <p>"{story.customer} · visited {locale.date(@visit.day)}"</p>
      </hgroup>
      if story.recovery is some(recovery) { <RecoveryBadge recovery={recovery}/> }
      children()
    </header>
    <div class="parts">
      <RatingPart title="First impression" rating={story.opening.first} class="first"/>
      if story.answer is some(answer) {
        <AnswerPart answer={answer} promise={story.promise}/>
      } else {
        <MissingPart title="Owner's answer">"No answer yet."</MissingPart>
      }
      if story.second is some(second) {
        <RatingPart title="Second word" rating={second} class="second"/>
      } else {
        <MissingPart title="Second word">
          if story.answer is none {
            "Opens once the owner answers."
          } else {
            "None yet, so the first rating stands."
          }
        </MissingPart>
      }
    </div>
  </article>
}

table tone(recovery: Recovery) -> Literal {
  :won_back          => "success"
  :awaiting_customer => ""
  :awaiting_owner    => "warning"
  :not_won_back      => "danger"
}

view RecoveryBadge(recovery: Recovery) {
  <span class="badge recovery {tone(recovery)}">{wording.recovery_name(recovery)}</span>
}

view RatingPart(title: Str, rating: Rating, ...div) {
  <div class="part" ...>
    <h4 class="eyebrow">{title}</h4>
    <p class="gist">
      <StarRow tenths={rating.stars * 10} aria-label="{rating.stars} of 5 stars"/>
      {wording.stars_name(rating.stars)}
    </p>
    <p class="words">{rating.words}</p>
    <small class="muted">
      <RelativeTime at={rating.given_at} is_past={true}/>
      if rating.edited_at is some(edited_at) {
        " · edited "
        <RelativeTime at={edited_at} is_past={true}/>
      }
    </small>
  </div>
}

view AnswerPart(answer: Reply, promise: Progress?) {
  <div class="part answer">
    <h4 class="eyebrow">"Owner's answer"</h4>
    <p class="gist"><Icon name={icons.heart_handshake}/>{wording.remedy_name(answer.remedy)}</p>
    <p class="words">{answer.words}</p>
    if promise is some(progress) { <PromiseProgress progress={progress}/> }
    <small class="muted"><RelativeTime at={answer.given_at} is_past={true}/></small>
  </div>
}

view MissingPart(title: Str, children: view()) {
  <div class="part missing"><h4 class="eyebrow">{title}</h4><p class="muted">children()</p></div>
}
