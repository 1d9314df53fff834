// What it means for profiles to be right.

import ../shapes { Profile, Role }
import ./network { Network }

// Whether there's one for each of the network's nodes, in order.
pub spec fn are_profiles_of<Name: Key + Copy>(
  profiles: Map<Name, Profile>,
  network: Network,
) -> Bool {
  profiles.size == network.size()
    and every node in 0..profiles.size { is_profile_of(profiles.value_at(node), network, node) }
}

pub spec fn is_profile_of(profile: Profile, network: Network, node: Int) -> Bool {
  profile.degree == network.degree(node)
    and identical(profile.clustering(), network.clustering(node))
    and every role: Role { profile.tally(role) == network.tally(node, role) }
}
