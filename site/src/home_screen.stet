// The public page.
import icons { Icon }
import ../../src/account
import ../../src/business { Profile }
import ../../src/feed { Filter }
import ../../src/promise_figures
import ../../src/scoreboard
import ./layout { Shell }
import ./review_list { ReviewList }
import ./scores { Scores }

// The address has a search's words in `search`, or else its key in `private`. See searches.stet.
view HomeScreen(
  edit show: Filter = :everything,
  edit search: Text = "",
  edit private: Text = "",
  edit after: Text = "",
) at "/" in Shell {
  live me = await Server.account.me()
  live profile = await Server.business.profile()
  live board = await Server.scoreboard.figures()
  live promises = await Server.promise_figures.figures()
  live page = await Server.feed.list(@show, @search, @after)

  <title>"Reviews of {@profile.name}"</title>
  <main class="flow">
    <Masthead profile={@profile} is_owner={@me?.is_owner == true}/>
    <Scores board={@board} promises={@promises}/>
    if @board.review_count == 0 {
      <div class="empty">
        <Icon name={icons.messages_square}/>
        <h2>"No reviews yet"</h2>
        <p>
          "A customer rates a visit, the owner answers once, and the customer has the last word."
        </p>
      </div>
    } else {
      <ReviewList
        filter={edit @show}
        public_text={edit @search}
        private_key={edit @private}
        after={edit @after}
        public_page={@page}
        is_signed_in={@me is not none}
      />
    }
  </main>
}

view Masthead(profile: Profile, is_owner: Bool) {
  <header class="masthead">
    <hgroup>
      <p class="eyebrow">"Reviews with a second word"</p>
      <h1>{profile.name}</h1>
      if not profile.about.is_blank() { <p>{profile.about}</p> }
    </hgroup>
    if is_owner {
      <a class="button" href="/business"><Icon name={icons.store}/>"Describe your business"</a>
    } else {
      <a class="button primary" href="/write"><Icon name={icons.pen_line}/>"Write a review"</a>
    }
  </header>
}
