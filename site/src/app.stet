// The page. Each screen is a view with an address. To add one, write it in a file of its own and
// import that file here.
import calls { CallError }
import site
import ./account_screen
import ./business_screen
import ./home_screen
import ./layout { Layout }
import ./my_reviews_screen
import ./people_screen
import ./reset_screens
import ./review_screen
import ./sign_in { SignInForm }
import ./to_answer_screen
import ./to_put_right_screen
import ./track_record_screen
import ./write_screen

// The page's settings, which an ordinary app leaves as they are.
const config = site.Config {}

// This takes a screen's place if there's no such address, or if a query that the screen awaits is
// refused.
view ErrorPage(error: CallError) at else in Layout {
  <main class="flow narrow">
    // If a session has just ended, the layout is already offering a sign-in.
    if error.kind is :signed_out and not Server.session_ended {
      <SignInForm/>
    } else {
      <h1 class="way-back">{error.message}</h1>
    }
    <p class="way-back"><a href="/">"Back to the reviews"</a></p>
  </main>
}
