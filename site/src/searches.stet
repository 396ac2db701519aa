// Where the page keeps a search. A visitor's is in the address. What someone who is signed in
// searches for may be an email address or a phone number, so it's kept only in the page's memory,
// which signing out clears. The address has a random key in its place, so that each step of the
// history still has its own search.
import page

pub data Search { text: Text, is_private: Bool }

var private_searches = Map<Text, Text>()

// Gives the search that an address stands for. After a reload, its key no longer leads to one.
pub fn in_address(public_text: Str, private_key: Str) -> Search {
  text = @private_searches.get(private_key)
    else return Search { text: public_text, is_private: false }
  Search { text, is_private: true }
}

// Returns its key.
pub fn keep_private(text: Text) -> Text {
  random_key = page.uuid()
  @private_searches[random_key] = text
  random_key
}

pub fn forget_private() { @private_searches.clear() }
