// Starts the server, which embeds the built page. Its settings are HOST, PORT, HOSTS, DATA,
// STET_BEHIND_PROXY, OWNER_EMAIL, OWNER_PASSWORD and those in mail_settings.stet.

import cores
import settings
import system
import server/backend
import server/built_page
import server/compression
import server/config
import server/earlier_pages
import server/http
import server/members
import server/password_reset
import server/private_rows
import server/saved_state
import ./access
import ./account
import ./contacts
import ./feed
import ./invitations
import ./people
import ./privacy  // so that a release proves it
import ./review_mail
import ./routes
import ./state { database }
import ./to_put_right

// Nothing else can look inside a customer's contact details.
claim never uses private_rows.read_as except [access.contact_details]

// Only these four exports can even ask whether there are any, and no other code can call them to
// find out. privacy.stet proves that their replies give nothing away.
claim never uses state.State.contact except [
  contacts.for_review,
  contacts.set,
  feed.list,
  to_put_right.list,
]

claim never uses contacts.for_review except [contacts.add_routes]
claim never uses contacts.set except [contacts.add_routes]
claim never uses feed.list except [feed.add_routes]
claim never uses to_put_right.list except [to_put_right.add_routes]

// Email addresses are kept with the accounts, and not in the State. Three functions list the
// accounts. The owners' query sends their addresses on, and the other two claim to return only ids
// and statuses. package.stet says who may look one up.
claim never uses members.Members.list except [people.list, review_mail.owner_ids, account.statuses]
claim never uses people.list except [people.add_routes]

// A search matches them too, and is handed them only for an owner.
claim never uses account.email_of except [access.private_parts]
claim never uses access.private_parts except [feed.list]

// Only these can cost someone their say, and they claim that it's never a customer who has joined.
// package.stet rules out the other ways to take an account from its customer.
claim never uses members.disable except [people.set_disabled]
claim never uses members.set_role except [people.set_role, people.Invitation.save]

// Every invitation gets a sender and an expiry, and only that expiry acts with nobody's permission.
claim never uses password_reset.invite except [people.Invitation.save]
claim never uses members.allowed_by_app except [invitations.expire]

fn main() {
  system.private_file_modes()  // so that this machine's other users can't read what it saves
  host = settings.host("HOST") else "127.0.0.1"
  port = settings.port("PORT") else 8080
  routes.config().validate(host)  // so that a bad setting stops it before it upgrades the data
  var page = built_page.load()
  with saved_state.Store = database.open(state.store_options) {
    // After a deploy, a returning visitor then downloads only what has changed in the scripts.
    earlier_pages.remember(edit page, database.upload_folder().path)
    people.add_first_owner()
    invitations.adopt_earlier_ones()

    // Up to four cores serve requests. They share what's provided above, and each has its own
    // copy of anything that's created inside this call (stet doc SERVICE.cores).
    cores.each(config.core_count(port), _ => {
      http.serve(
        host,
        port,
        routes.config(),
        routes.identify,
        backend.error_response,
        store: database.upkeep(),
        router => {
          routes.add(edit router)

          router.public_page("GET /*", page)
          router.health("/healthz", () => true)
        },
        order: compression.Gzipped(),
      )
    })
  }
}
