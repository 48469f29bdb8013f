// Small stations that tests of several subjects start from.
import ../planner { Orders }
import ./field { Field }

pub fn station(source_slots: Int) -> Field {
  var it = Field {}
  it.add_source("paris", source_slots)
  it
}

// Returns a station whose relays, which have one slot each, form the chain paris, a, b, c.
pub fn chain() -> Field {
  var it = station(1)
  for name in ["a", "b", "c"] { it.add(name, 1) }
  expect it.parents(["a", "b", "c"]) == "paris a b"
  it
}

// Returns a station in which a and b are beneath the source, and have two free slots each.
pub fn fork() -> Field {
  var it = station(2)
  for name in ["a", "b"] { it.add(name, 2) }
  it
}

// Returns a station in which c, with this many slots, is beneath a. Both a and b have two.
pub fn late_arrival(slots: Int) -> Field {
  var it = fork()
  it.add("c", slots)
  for name in ["d", "e", "f"] { it.add(name, 1) }
  expect it.parents(["a", "b", "c"]) == "paris paris a"
  it
}

// Returns a station in which lyon and nice are beneath the source, and have one slot each. Those go
// to metz, which has the parent lyon and the standby nice.
pub fn metz_with_a_standby() -> Field {
  var it = station(2)
  for name in ["lyon", "nice"] { it.add(name, 1) }
  it.volunteers["metz"] = field.Volunteer { spare: 100 }
  it.measure("metz", "lyon", :ms(10))
  it.measure("metz", "nice", :ms(50))
  it.check_in("metz")
  expect it.parent("metz") == "lyon" and it.standby("metz") == "nice"
  it
}

// Returns a station in which metz feeds nice, and caen has the parent lyon and the standby nice.
pub fn nice_stands_by_for_caen(source_slots: Int) -> Field {
  var it = station(source_slots)
  for (name, slots) in [("lyon", 3), ("metz", 1)] { it.put(name, slots, "paris") }
  it.put("nice", 1, "metz")
  it.put("caen", 1, "lyon", standby: "nice")
  it
}

// Returns a station in which nice gets the broadcast from lyon, and the orders that move it up to
// paris, which it hasn't followed.
pub fn nice_is_told_to_move() -> (Field, Orders) {
  var it = station(1)
  for (name, slots) in [("lyon", 1), ("nice", 0)] { it.add(name, slots) }
  it.run(6s)
  it.volunteers["paris"].spare = 200
  it.check_in("paris")
  orders = it.call("nice")
  expect it.parent("nice") == "lyon" and orders.parent?.name == "paris"
  (it, orders)
}

// Returns a station in which paris feeds lyon, nice and metz, which have two slots each.
pub fn the_three() -> Field {
  var it = station(3)
  for name in ["lyon", "nice", "metz"] { it.put(name, 2, "paris") }
  it
}

// In this one, brest has the parent lyon and the standby nice.
pub fn the_three_and_brest() -> Field {
  var it = the_three()
  it.enlist("brest", ["lyon", "nice", "metz"])
  it.check_in("brest")
  expect it.parent("brest") == "lyon" and it.standby("brest") == "nice"
  it
}
