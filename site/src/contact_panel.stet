// The contact details that go with a review.
import editing { Draft }
import icons { Icon }
import widgets/toasts
import ../../src/contacts { ContactCard }
import ../../src/state { ContactDetails }
import ./layout { Field }

pub view ContactPanel(id: Text, customer: Str, card: ContactCard) {
  <aside class="contact">
    <h2 class="eyebrow">
      <Icon name={icons.lock}/>
      if card.may_change {
        "Just between you and the owner"
      } else {
        "Just between you and {customer}"
      }
    </h2>
    if card.may_change {
      <ContactForm id={id} details={card.details}/>
    } else if card.details.is_empty() {
      <p class="muted">"They haven't left any contact details."</p>
    } else {
      <p>{card.details}</p>
    }
  </aside>
}

view ContactForm(id: Text, details: ContactDetails) {
  var draft = Draft.of(details)

  <form
    edits={edit @draft}
    key={id}
    data-never-store=""
    on.submit={
      await Server.contacts.set(id, form)
      toasts.show("Saved.", kind: :success)
    }
  >
    <Field
      label="How can the owner reach you?"
      placeholder="A phone number, a receipt number, a good time to call"
      value={edit @draft}
    />
    <button>"Save details"</button>
  </form>
}
