// The public page.
import icons { Icon }
import ../../src/account
import ../../src/business
import ../../src/feed
import ../../src/scoreboard
import ./layout { Shell }
import ./scores { Scores }
import ./story_card { StoryCard }

view HomeScreen(after: Text = "") at "/" in Shell {
  live me = await Server.account.me()
  live profile = await Server.business.profile()
  live board = await Server.scoreboard.figures()
  live page = await Server.feed.list(after)

  <title>"Reviews of {@profile.name}"</title>
  <main class="flow">
    <header class="masthead">
      <hgroup>
        <p class="eyebrow">"Reviews with a second word"</p>
        <h1>{@profile.name}</h1>
        if not @profile.about.is_blank() { <p>{@profile.about}</p> }
      </hgroup>
      if @me?.is_owner != true {
        <a class="button primary" href="/write"><Icon name={icons.pen_line}/>"Write a review"</a>
      }
    </header>
    <Scores board={@board}/>
    if @page.stories.is_empty() { <p class="empty">"No reviews yet"</p> }
    for story in @page.stories key story.opening.id {
      <StoryCard story={story}/>
    }
  </main>
}
