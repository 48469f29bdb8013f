// A slow model of RISK, which must share no code with risk.stet.
import ../replies
import ../report { Name }
import ./drawn { companies }
import ./field { Field }

// A server's line in TREE, and what that leaves out.
data Listed {
  is_on_air: Bool,
  is_broadcasting_source: Bool,
  parent: Name?,
  standby: Name?,
  feed: List<Name>,
  listeners: Int,
  networks: List<Text>,
}

fn read_tree(station: Field) -> Map<Name, Listed> {
  var tree = Map<Name, Listed>()
  for line in replies.tree(station.state).lines()[1..] {
    name = Name(line.cut('@').0)
    row = station.state.relay(station.state.id_of(name) else panic("it's listed"))
    tree[name] = Listed {
      is_on_air: value_in(line, "depth").to_int() is not none,
      is_broadcasting_source: row.is_source and row.has_broadcast,
      parent: Name.of(value_in(line, "parent")),
      standby: Name.of(value_in(line, "standby")),
      feed: row.feed.relays.map(id => Name(station.state.relay(id).name)),
      listeners: value_in(line, "listeners").to_int() else panic("{line}"),
      networks: value_in(line, "networks").split(',').map(network => Text(network)),
    }
  }

  tree
}

fn value_in(line: Str, key: Str) -> Text {
  line.words().filter_map(word => word.strip_prefix("{key}=")).first() else "-"
}

// Returns the reply to RISK. It's written from README.md's words, and reads the reply to TREE.
pub fn slow_risk(station: Field) -> Text {
  tree = read_tree(station)
  var lines = List<(Int, Text)>()
  for network in companies {
    hit = tree.keys().filter(name => tree[name].is_on_air and path_names(tree, name, network))
    var own = 0, saved = 0, cut = 0
    for name in hit {
      it = tree[name]
      if it.networks.has(network) {
        own += it.listeners
      } else if has_a_chain(tree, name, network) {
        saved += it.listeners
      } else {
        cut += it.listeners
      }
    }

    if not hit.is_empty() {
      lines.push((-cut, "\n{network} own={own} saved={saved} cut={cut}"))
    }
  }

  "RISK {lines.size}{lines.sorted().map(((_, line)) => line).join("")}"
}

fn path_names(tree: Map<Name, Listed>, name: Name, network: Name) -> Bool {
  it = tree[name]
  it.networks.has(network) or (it.parent is some(parent) and path_names(tree, parent, network))
}

fn has_a_chain(tree: Map<Name, Listed>, name: Name, network: Name) -> Bool {
  it = tree[name]
  if it.networks.has(network) { return false }
  it.is_broadcasting_source or [it.parent, it.standby].filter_map(held => held).any(host => {
    tree[host].feed.has(name)
      and (tree[host].is_on_air or (tree[host].is_broadcasting_source and host == it.parent))
      and has_a_chain(tree, host, network)
  })
}
