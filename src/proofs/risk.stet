// What it means for a listener to be saved. Only proofs use these.
part of risk

spec fn names(survey: Survey, id: Id, network: Name) -> Bool {
  survey.row(id) is some(it) and it.networks.has(network)
}

spec fn is_listed(survey: Survey, id: Id, by_network: Map<Name, List<Id>>) -> Bool {
  survey.row(id) is some(it)
    and every network in it.networks { by_network.get(network) is some(ids) and ids.has(id) }
}

spec fn is_on_air(survey: Survey, id: Id) -> Bool { survey.has(id) and survey.is_on_air(id) }

spec fn is_broadcasting(survey: Survey, id: Id) -> Bool {
  survey.row(id) is some(it) and it.is_source and it.has_broadcast
}

// Whether the relay's route has this server, which has a slot for it, and is on the air or is a
// silent source and its parent.
spec fn is_link(survey: Survey, id: Id, host: Id) -> Bool {
  survey.row(id)?.route() is some(route)
    and survey.lists(host, id)
    and ((route.parent == host and survey.row(host)?.is_silent_source() == true)
      or (routes.is_on(route, host) and is_on_air(survey, host)))
}

spec fn Server.is_true_of(self, survey: Survey) -> Bool {
  survey.has(@id)
    and @is_source == is_broadcasting(survey, @id)
    and (@parent is not some(host) or is_link(survey, @id, host))
    and (@standby is not some(host) or is_link(survey, @id, host))
}

// Whether at most this many links lead to a source that has the broadcast, avoiding the network.
spec fn has_chain(survey: Survey, network: Name, id: Id, links: Int) -> Bool {
  decreases links

  if links < 0 or names(survey, id, network) { return false }
  is_broadcasting(survey, id) or any host: Id {
    is_link(survey, id, host) and has_chain(survey, network, host, links - 1)
  }
}

spec data Length { links: Int }

spec fn survives(survey: Survey, network: Name, id: Id) -> Bool {
  opaque
  any length: Length { has_chain(survey, network, id, length.links) }
}

proof fn sources_survive(survey: Survey, network: Name, id: Id) {
  claim if is_broadcasting(survey, id) and not names(survey, id, network) {
    survives(survey, network, id)
  }

  // A source is a chain by itself, with no links.
  chain_is_enough(survey, network, id, Length { links: 0 })
}

proof fn chains_grow(survey: Survey, network: Name, id: Id, host: Id) {
  claim if is_link(survey, id, host)
      and survives(survey, network, host)
      and not names(survey, id, network) {
    survives(survey, network, id)
  }

  prove every length: Length {
    if is_link(survey, id, host)
        and has_chain(survey, network, host, length.links)
        and not names(survey, id, network) {
      survives(survey, network, id)
    }
  } by {
    chain_is_enough(survey, network, id, Length { links: length.links + 1 })
  }
}

proof fn chain_is_enough(survey: Survey, network: Name, id: Id, length: Length) {
  claim if has_chain(survey, network, id, length.links) { survives(survey, network, id) }
}
