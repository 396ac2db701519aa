// The public page.
import ../../src/feed
import ./layout { Layout }

view HomeScreen(after: Text = "") at "/" in Layout {
  live page = await Server.feed.list(after)

  <h1>"Reviews"</h1>
  if @page.stories.is_empty() { <p class="empty">"No reviews yet"</p> }
  for story in @page.stories { <p>"{story.customer}: {story.first.words}"</p> }
}
