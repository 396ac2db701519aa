import test_tabs { open_tab }
import server/scenarios { anonymous }
import ./main { play }

with scenarios

pub fn story(id: Str) -> Story { anonymous().send(Server.feed.one(id)).story }

pub fn newest_stories() -> List<Story> { anonymous().send(Server.feed.list("")).stories }

test "a visitor to a new site is told that there are no reviews" with test_tabs {
  play(() => { expect open_tab("/").is_visible("No reviews yet") })
}
