// The public list of reviews, with its filter, its search and its pages.
import icons { Icon }
import widgets/tabs
import ../../src/feed { FeedPage, Filter }
import ./story_card { StoryCard }

table filter_name(filter: Filter) -> Str {
  :everything   => "All"
  :won_back     => "Won back"
  :not_won_back => "Not won back"
  :still_open   => "Still open"
}

pub view ListControls(filter: Filter, search: Text, on.filter: Filter, on.search: Text) {
  <div class="list-controls">
    <tabs.Tabs
      id="reviews"
      aria-label="Which reviews"
      items={Filter.all}
      selected={filter}
      on.select={on.filter(value)}
    >
      view label(choice) { {filter_name(choice)} }
    </tabs.Tabs>
    <input
      type="search"
      aria-label="Search reviews"
      placeholder="Search reviews"
      maxlength="100"
      value={search}
      on.input={on.search(value)}
    />
  </div>
}

pub view ReviewList(page: FeedPage, filter: Filter, search: Text, is_first_page: Bool) {
  <tabs.Panel id="reviews" class="stack">
    if page.stories.is_empty() { <p class="empty">"No reviews match."</p> }
    for story in page.stories key story.opening.id { <StoryCard story={story}/> }
    <nav class="row" aria-label="Pages">
      if not is_first_page {
        <a class="button" href="/?show={filter.name}&search={search}">
          <Icon name={icons.arrow_left}/>
          "Newest reviews"
        </a>
      }
      if page.next is some(next) {
        <a class="button end" href="/?show={filter.name}&search={search}&after={next}">
          "Older reviews"
          <Icon name={icons.arrow_right}/>
        </a>
      }
    </nav>
  </tabs.Panel>
}
