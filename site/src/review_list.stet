// The public list of reviews, with its filter, its search and its pages.
import calls
import icons { Icon }
import router
import widgets/tabs
import ../../src/feed { FeedPage, Filter }
import ./searches
import ./story_card { StoryCard }

// The `edit` parameters are the screen's address. `public_page` is what the screen fetched for that
// address, so it takes no account of a private search.
pub view ReviewList(
  edit filter: Filter,
  edit public_text: Text,
  edit private_key: Text,
  edit after: Text,
  public_page: FeedPage,
  is_signed_in: Bool,
) {
  live search = searches.in_address(@public_text, @private_key)

  // A private search's results come after the screen is drawn. If it's being typed, the public list
  // stays until then, so that the page doesn't blink. If they've come Back to it, that list would
  // look like its results, so there's none.
  var is_typed_here = false

  fn filter_by(choice: Filter) {
    @filter = choice
    @after = ""
  }

  fn search_for(text: Text) {
    is_private = is_signed_in and not text.is_empty()
    @private_key = if is_private { searches.keep_private(text) } else { "" }
    @public_text = if is_private { "" } else { text }
    @after = ""
    @is_typed_here = true
  }

  <ListControls
    filter={@filter}
    search={@search.text}
    on.filter={filter_by(value)}
    on.search={search_for(value)}
  />
  if @search.is_private {
    <PrivateResults
      filter={@filter}
      search={@search.text}
      after={@after}
      stand_in={if @is_typed_here { public_page } else { none }}
    />
  } else {
    <Results page={public_page} is_first_page={@after.is_empty()}/>
  }
}

table filter_name(filter: Filter) -> Str {
  :everything   => "All"
  :won_back     => "Won back"
  :not_won_back => "Not won back"
  :still_open   => "Still open"
}

view ListControls(filter: Filter, search: Text, on.filter: Filter, on.search: Text) {
  <div class="list-controls">
    <tabs.Tabs
      id="reviews"
      aria-label="Which reviews"
      items={Filter.all}
      selected={filter}
      on.select={on.filter(value)}
    >
      view label(choice) { {filter_name(choice)} }
    </tabs.Tabs>
    // Neither the browser nor Stet may remember what's typed here, since it may be private.
    <input
      type="search"
      aria-label="Search reviews"
      placeholder="Search reviews"
      maxlength="100"
      autocomplete="off"
      data-never-store=""
      value={search}
      on.input={on.search(value)}
    />
  </div>
}

// A screen can only await a query of what's in its address, so this makes its own. It shows
// `stand_in`, if there is one, until the first result has come.
view PrivateResults(filter: Filter, search: Text, after: Text, stand_in: read FeedPage?) {
  live latest = Server.feed.list(filter, search, after)
  live shown = calls.keep_previous(@latest)

  page = @shown.value else stand_in else return

  <Results page={page} is_first_page={after.is_empty()}/>
}

view Results(page: FeedPage, is_first_page: Bool) {
  <tabs.Panel id="reviews" class="stack">
    if page.stories.is_empty() { <p class="empty">"No reviews match."</p> }
    for story in page.stories key story.opening.id { <StoryCard story={story}/> }
    <nav class="row" aria-label="Pages">
      if not is_first_page {
        <a class="button" href={router.with_current_query("/?after=")}>
          <Icon name={icons.arrow_left}/>
          "Newest reviews"
        </a>
      }
      if page.next is some(next) {
        <a class="button end" href={router.with_current_query("/?after={next}")}>
          "Older reviews"
          <Icon name={icons.arrow_right}/>
        </a>
      }
    </nav>
  </tabs.Panel>
}
