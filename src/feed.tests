import test_tabs { open_tab }
import server/scenarios
import ./main { play }

with scenarios

test "a visitor to a new site is told that there are no reviews" with test_tabs {
  play(() => { expect open_tab("/").is_visible("No reviews yet") })
}
