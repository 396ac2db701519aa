// Who may describe the business, and who may set a person's name.
import server/saved_state { Tx }
import ../state { State }

pub fn check(before: State, after: State, is_owner: Bool, edit tx: Tx) {
  State { business, names, reviews, .. } = after

  only_owner_describes = tx.keeps_rule(
    "only an owner can describe the business",
    business == before.business or is_owner,
  )
  proved require only_owner_describes

  only_own_name = names.all_changes(before.names, (member_id, _, _) => member_id == tx.user_id)
  kept_names = tx.keeps_rule("only an owner can set someone else's name", only_own_name or is_owner)
  proved require kept_names

  // Inviting keeps this only because Stet refuses anyone who has joined, which a proof can't see.
  tx.guard_rule(
    "only the customer can change the name on their reviews",
    names.all_changes(before.names, (member_id, _, _) => {
      member_id == tx.user_id or reviews.count_by(it => it.customer, member_id) == 0
    }),
  )
}
