// Where an owner says what the business is called and what it does.
import editing { Draft }
import router
import ../../src/account
import ../../src/business { Profile }
import ./layout { Field, Shell }

view BusinessScreen() at "/business" in Shell {
  live me = await Server.account.me()
  live profile = await Server.business.profile()

  <title>"Your business"</title>
  <main class="flow narrow">
    <hgroup><h1>"Your business"</h1><p>"Visitors read this above the reviews."</p></hgroup>
    if @me?.is_owner == true {
      <ProfileForm profile={@profile}/>
    } else {
      <p class="empty">"Only the owner can change this."</p>
    }
  </main>
}

view ProfileForm(profile: Profile) {
  var draft = Draft.of(profile)

  <form
    class="card"
    edits={edit @draft}
    key="profile"
    on.submit={
      await Server.business.describe(form)
      router.push("/")
    }
  >
    <Field label="Name" value={edit @draft.name} required/>
    <div><label>"What you do" <textarea value={edit @draft.about}></textarea></label></div>
    <footer><button class="primary">"Save"</button></footer>
  </form>
}
