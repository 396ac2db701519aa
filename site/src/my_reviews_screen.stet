// A customer's own reviews.
import icons { Icon }
import ../../src/turns
import ./layout { Shell }
import ./story_card { StoryCard }

view MyReviewsScreen() at "/my-reviews" in Shell {
  live mine = await Server.turns.my_reviews()

  <title>"Your reviews"</title>
  <main class="flow">
    <header>
      <h1>"Your reviews"</h1>
      <a class="button" href="/write"><Icon name={icons.pen_line}/>"Write a review"</a>
    </header>
    if @mine.is_empty() { <p class="empty">"You haven't written a review yet."</p> }
    for own in @mine key own.story.opening.id {
      <StoryCard story={own.story}>
        <a
          class="button"
          class.primary={own.turn is not none}
          href="/reviews/{own.story.opening.id}"
        >
          match own.turn {
            some(:report) => "Say if you received it"
            some(:rate_again) => "Give your second word"
            none => "Open"
          }
        </a>
      </StoryCard>
    }
  </main>
}
