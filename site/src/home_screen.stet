// The public page.
import icons { Icon }
import ../../src/account
import ../../src/business { Profile }
import ../../src/feed { Filter }
import ../../src/promise_figures
import ../../src/scoreboard
import ./layout { Shell }
import ./private_searches
import ./review_list { ListControls, PrivateList, ReviewList }
import ./scores { Scores }

view HomeScreen(
  edit show: Filter = :everything,
  edit search: Text = "",
  edit private: Text = "",  // the key of a search that's kept out of the address
  edit after: Text = "",
) at "/" in Shell {
  live me = await Server.account.me()
  live profile = await Server.business.profile()
  live board = await Server.scoreboard.figures()
  live promises = await Server.promise_figures.figures()
  live page = await Server.feed.list(@show, @search, @after)
  live private_search = private_searches.get(@private)
  var has_typed = false

  fn search_for(text: Text) {
    (@search, @private, @after, @has_typed) = ("", "", "", true)
    if @me is none {
      @search = text
    } else if not text.is_empty() {
      @private = private_searches.keep(text)
    }
  }

  <title>"Reviews of {@profile.name}"</title>
  <main class="flow">
    <Masthead profile={@profile} is_owner={@me?.is_owner == true}/>
    <Scores board={@board} promises={@promises}/>
    if @board.review_count == 0 {
      <div class="empty">
        <Icon name={icons.messages_square}/>
        <h2>"No reviews yet"</h2>
        <p>
          "A customer rates a visit, the owner answers once, and the customer has the last word."
        </p>
      </div>
    } else {
      <ListControls
        filter={@show}
        search={@private_search else @search}
        on.filter={
          @show = value
          @after = ""
        }
        on.search={search_for(value)}
      />
      if @private_search is some(text) {
        // The list stays as they begin to type. After Back, it would be the wrong one to show.
        <PrivateList
          filter={@show}
          search={text}
          after={@after}
          meanwhile={if @has_typed { @page } else { none }}
        />
      } else {
        <ReviewList page={@page} is_first_page={@after.is_empty()}/>
      }
    }
  </main>
}

view Masthead(profile: Profile, is_owner: Bool) {
  <header class="masthead">
    <hgroup>
      <p class="eyebrow">"Reviews with a second word"</p>
      <h1>{profile.name}</h1>
      if not profile.about.is_blank() { <p>{profile.about}</p> }
    </hgroup>
    if is_owner {
      <a class="button" href="/business"><Icon name={icons.store}/>"Describe your business"</a>
    } else {
      <a class="button primary" href="/write"><Icon name={icons.pen_line}/>"Write a review"</a>
    }
  </header>
}
