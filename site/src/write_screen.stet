// Where a customer writes a review. A visitor is refused the query, and so is asked to sign in.
import ../../src/account
import ../../src/first_word
import ./first_word_forms { NewReviewForm }
import ./layout { Shell }

view WriteScreen() at "/write" in Shell {
  live obstacle = await Server.first_word.obstacle()
  live name = await Server.account.my_name()

  <title>"Write a review"</title>
  <main class="flow narrow">
    <hgroup>
      <h1>"Write a review"</h1>
      <p>
        "If something went wrong, the owner gets one chance to put it right. The last word is yours."
      </p>
    </hgroup>
    if @obstacle is some(reason) {
      <p class="empty">{reason}</p>
    } else {
      <NewReviewForm name={@name}/>
    }
  </main>
}
