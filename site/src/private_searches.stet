// What someone who is signed in searches for may be an email address or a phone number. So it's
// kept only in the page's memory, which signing out clears. The address has a random key in its
// place, so that each step of the history still has its own search.
import page

var searches = Map<Text, Text>()

// Returns its key.
pub fn keep(search: Text) -> Text {
  random_key = page.uuid()
  @searches[random_key] = search
  random_key
}

pub fn get(random_key: Str) -> Text? { @searches.get(random_key) }

pub fn forget_all() { @searches.clear() }
