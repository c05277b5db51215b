fn measure(value: Int) -> Measure { Measure { value, text: "{value}" } }

fn maya() -> Person {
  Person {
    name: "Maya",
    lowest: measure(40),
    highest: measure(130),
    heaviest: measure(2000),
    opens: ["door", "lid"],
  }
}

// A thing in a box, on a shelf, in a cupboard, in a room. One of those five has `access`.
fn nested(level: Int, access: Access) -> Stash {
  var stash = Stash {
    room: 0,
    around: ["room", "cupboard", "shelf", "box"].map(name => Place { name }),
  }

  if level == 4 { stash.access = access } else { stash.around[level].access = access }
  stash
}

test "a barrier at any level puts a thing out of reach" {
  access = each(
    Access { height: measure(131) },
    Access { height: measure(39) },
    Access { weight: measure(2001) },
    Access { fastening: "latch" },
    Access { blocked_by: "stairs" },
  )
  expect not is_within_reach(maya(), nested(each(0..5), access))
}

test "her limits themselves are within reach" {
  access = Access { height: measure(each(40, 130)), weight: measure(2000), fastening: "lid" }
  expect is_within_reach(maya(), nested(each(0..5), access))
}

test "the outermost obstacle is the one that's named" {
  var stash = nested(1, Access { fastening: "latch" })
  stash.around[2].access.height = measure(180)
  expect obstacle(maya(), stash) == Obstacle { place: "cupboard", barrier: :cannot_open("latch") }
}

test "a thing can be its own obstacle" {
  expect obstacle(maya(), nested(4, Access { weight: measure(5000) }))
    == Obstacle { place: none, barrier: :too_heavy(measure(5000)) }
}
