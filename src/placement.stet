// Chooses where a relay should go. These are only proposals, since State.rules has the last word.
import ./routes { Id }
import ./survey { Survey }

// Finds a parent for a relay that has none.
pub fn find_parent(survey: Survey, id: Id) -> Id? {
  barred = routes.barred_for(survey.plan, id)
  survey.on_air.first_where(host => not barred[host] and survey.relay(host).feed.has_free_slot())
}
