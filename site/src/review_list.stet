// The public list of reviews, with its filter, its search and its pages.
import calls
import icons { Icon }
import router
import widgets/tabs
import ../../src/feed { FeedPage, Filter }
import ./story_card { StoryCard }

table filter_name(filter: Filter) -> Str {
  :everything   => "All"
  :won_back     => "Won back"
  :not_won_back => "Not won back"
  :still_open   => "Still open"
}

pub view ListControls(filter: Filter, search: Text, on.filter: Filter, on.search: Text) {
  <div class="list-controls">
    <tabs.Tabs
      id="reviews"
      aria-label="Which reviews"
      items={Filter.all}
      selected={filter}
      on.select={on.filter(value)}
    >
      view label(choice) { {filter_name(choice)} }
    </tabs.Tabs>
    // Neither the browser nor Stet may remember what's typed here, since it may be private.
    <input
      type="search"
      aria-label="Search reviews"
      placeholder="Search reviews"
      maxlength="100"
      autocomplete="off"
      data-never-store=""
      value={search}
      on.input={on.search(value)}
    />
  </div>
}

// A screen can only await a query of what's in its address, so this makes its own.
pub view PrivateList(filter: Filter, search: Text, after: Text, meanwhile: FeedPage?) {
  live latest = Server.feed.list(filter, search, after)
  live shown = calls.keep_previous(@latest)

  page = @shown.value else meanwhile else return

  <ReviewList page={page} is_first_page={after.is_empty()}/>
}

pub view ReviewList(page: FeedPage, is_first_page: Bool) {
  <tabs.Panel id="reviews" class="stack">
    if page.stories.is_empty() { <p class="empty">"No reviews match."</p> }
    for story in page.stories key story.opening.id { <StoryCard story={story}/> }
    <nav class="row" aria-label="Pages">
      if not is_first_page {
        <a class="button" href={router.with_current_query("/?after=")}>
          <Icon name={icons.arrow_left}/>
          "Newest reviews"
        </a>
      }
      if page.next is some(next) {
        <a class="button end" href={router.with_current_query("/?after={next}")}>
          "Older reviews"
          <Icon name={icons.arrow_right}/>
        </a>
      }
    </nav>
  </tabs.Panel>
}
