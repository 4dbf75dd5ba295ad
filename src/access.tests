import calls { Seen }
import server/access_test { Customer }
import server/scenarios { TestClient, anonymous }
import server/two_worlds
import ../share/stacks { Target }
import ./bench
import ./helpers { exactly, invited, joined, signed_in, stocked }
import ./lens_notice
import ./main { play }
import ./parts_room
import ./people
import ./reworks
import ./stock
import ./tickets

// This fails if a user can see or change what's another's, or use what's only for staff. It finds
// each export by itself, and leaves out only what's listed as `:shared`.
test "each route keeps users apart" with scenarios {
  set_time_limit(5m)
  access_test.run(play, set_up_users, [
    :shared("/_calls/account/join"),
    :shared("/_calls/reset/*"),
    :shared("/_calls/bench/preview"),  // Everyone orders from the same rings.
  ])
}

// The test above lets a `:shared` route send anything. This one plays a scene twice, changing only
// a secret, and fails if any route then sends an outsider something different. Those that follow do
// the same for each thing that's hidden about an order.
test "only a keeper can tell what someone's email address is" with scenarios {
  set_time_limit(5m)
  two_worlds.run(play, worlds => {
    (admin, (bo, _)) = (signed_in("admin"), invited("bo"))
    _ = worlds.secretly_either(
      owner: admin,
      outsiders: [bo, anonymous()],
      () => admin.post_call(Server.people.invite("Ann", "ann@example.com", :assembler)),
      () => admin.post_call(Server.people.invite("Ann", "amy@example.com", :assembler)),
    )

    // The test can't make up this call's arguments.
    for outsider in [bo, anonymous()] {
      _ = outsider.post_call(Server.stock.recount(50, Seen.of(0), 0, []))
    }
  })
}

// Order numbers and the free rings do show that someone has ordered, but not who or what for.
test "an assembler can't tell which lens another has ordered for" with scenarios {
  set_time_limit(5m)
  two_worlds.run(play, worlds => {
    (_, ann, bo) = (stocked([(50, 9)]), joined("ann"), joined("bo"))
    _ = worlds.secretly_either(
      owner: ann,
      outsiders: [bo, anonymous()],
      () => ann.post_call(Server.bench.order("Prototype 7", 100, 0)),
      () => ann.post_call(Server.bench.order("Prototype 8", 101, 1)),
    )

    try_reworks(bo)
  })
}

// Bo has four orders for L-1, so that his notice counts one more.
test "an assembler can't tell that another has ordered for the same lens" with scenarios {
  set_time_limit(5m)
  two_worlds.run(play, worlds => {
    (_, ann, bo) = (stocked([(50, 9)]), joined("ann"), joined("bo"))
    for _ in 1..=4 { _ = bo.send(exactly(50, "L-1")) }
    _ = worlds.secretly_either(
      owner: ann,
      outsiders: [bo, anonymous()],
      () => ann.post_call(exactly(50, "L-1")),
      () => ann.post_call(exactly(50, "L-2")),
    )

    _ = (bo.send(Server.lens_notice.stacks("L-1")), bo.send(Server.lens_notice.stacks("L-2")))
    try_reworks(bo)
  })
}

test "an assembler can't tell who has ordered" with scenarios {
  set_time_limit(5m)
  two_worlds.run(play, worlds => {
    (kim, ann, bo) = with_two_filled_orders()
    cy = joined("cy")
    _ = worlds.secretly_either(
      owner: kim,
      outsiders: [bo, anonymous()],
      () => ann.post_call(exactly(100)),
      () => cy.post_call(exactly(100)),
    )

    // The test can't make up these calls' arguments.
    for outsider in [bo, anonymous()] {
      _ = outsider.post_call(Server.stock.remove(50, Seen.of(3)))
      _ = outsider.post_call(Server.stock.recount(50, Seen.of(3), 0, [3]))
    }

    try_reworks(bo)
  })
}

test "an assembler can't tell why another has returned a stack, or what they wrote" with scenarios {
  set_time_limit(5m)
  two_worlds.run(play, worlds => {
    (_, ann, bo) = with_two_filled_orders()
    _ = worlds.secretly_either(
      owner: ann,
      outsiders: [bo, anonymous()],
      () => ann.post_call(Server.bench.send_back(1, Seen.of(1), :damaged, "I dropped it")),
      () => ann.post_call(Server.bench.send_back(1, Seen.of(1), :too_thin, "Soft at infinity")),
    )
  })
}

test "an assembler can't tell that another has returned a stack" with scenarios {
  set_time_limit(5m)
  two_worlds.run(play, worlds => {
    (_, ann, bo) = with_two_filled_orders()
    _ = worlds.secretly(
      owner: ann,
      outsiders: [bo, anonymous()],
      () => ann.post_call(Server.bench.send_back(1, Seen.of(1), :damaged, "I dropped it")),
    )
  })
}

test "an assembler can't tell who has canceled another's order, or why" with scenarios {
  set_time_limit(5m)
  two_worlds.run(play, worlds => {
    (kim, ann, bo) = with_two_filled_orders()
    number = ann.send(exactly(100)).number
    _ = worlds.secretly_either(
      owner: ann,
      outsiders: [bo, anonymous()],
      () => ann.post_call(Server.bench.cancel(number, "Wrong lens")),
      () => kim.post_call(Server.bench.cancel(number, "That batch is warped")),
    )

    try_reworks(bo)
  })
}

// This rework collects nothing, so the free rings don't show it.
test "an assembler can't tell which of another's rings were damaged" with scenarios {
  set_time_limit(5m)
  two_worlds.run(play, worlds => {
    (kim, ann, bo) = with_two_filled_orders()
    kim.send(Server.parts_room.fill(ann.send(exactly(100)).number))
    _ = worlds.secretly_either(
      owner: ann,
      outsiders: [bo, anonymous()],
      () => ann.post_call(Server.reworks.order(3, Seen.of(1), 50, 0, [])),
      () => ann.post_call(Server.reworks.order(3, Seen.of(1), 50, 0, [50])),
    )

    try_reworks(bo)
  })
}

// The test can't make up these calls' arguments.
fn try_reworks(assembler: TestClient) {
  for outsider in [copy assembler, anonymous()] {
    for number in 1..=4 {
      _ = outsider.post_call(Server.reworks.order(number, Seen.of(1), 100, 0, []))
    }
  }
}

// Kim has filled order 1 for Ann, and 2 for Bo, so that his own screens have something on them.
fn with_two_filled_orders() -> (TestClient, TestClient, TestClient) {
  (kim, ann, bo) = (stocked([(50, 9)]), joined("ann"), joined("bo"))
  for assembler in [copy ann, copy bo] {
    kim.send(Server.parts_room.fill(assembler.send(exactly(50)).number))
  }

  (kim, ann, bo)
}

// What a keeper may use comes after `except`, so that a route that's added later is refused too.
const only_for_admins = """
  /_calls/people/* except /_calls/people/list /_calls/people/invite /_calls/people/withdraw
  /_calls/people/set_disabled
  """

// This is called for each of two users, on one server. It makes the calls that the test can't make
// up by itself.
fn set_up_users(name: Str) -> Customer {
  (user, signed_out, admin) = (joined(name), joined("old-{name}"), signed_in("admin"))
  expect signed_out.post("/_calls/sign_out", "").status() == 204
  ((keeper, _), (leaver, leaver_id)) =
    (invited("keeper-{name}", :keeper), invited("left-{name}", :keeper))
  admin.send(Server.stock.add(if name == access_test.names[0] { 50 } else { 75 }, 900, 2))
  place_orders(user, admin, name)
  Customer {
    people: [user],
    staff: [copy admin, copy keeper],  // They may see every user's data.
    staff_only: ["/_calls/people/*", "/_calls/stock/*", "/_calls/parts_room/*"],
    refused: [(signed_out, "/_calls/account/my_name"), (keeper, only_for_admins)],
    leavers: [(leaver, admin.new_call(Server.people.set_disabled(leaver_id, true)))],
  }
}

// Leaves the user with an order that's waiting, one that's filled, one that's coming back, one
// that's being reworked and one whose rework was swapped and then returned.
fn place_orders(user: TestClient, keeper: TestClient, name: Str) {
  numbers = List.filled_by(5, _ => user.send(Server.bench.order("{name}'s lens", 150, 0)).number)
  for number in numbers[1..] { keeper.send(Server.parts_room.fill(number)) }
  user.send(Server.bench.send_back(numbers[1], Seen.of(1), :damaged, "{name}'s note"))
  user.send(Server.bench.undo_return(numbers[1], Seen.of(2)))
  user.send(Server.bench.send_back(numbers[2], Seen.of(1), :damaged, "{name}'s note"))
  two_rings = user.send(Server.tickets.one(numbers[1])).rings[..2]
  _ = user.send(Server.reworks.preview(numbers[1], Target { spacing: 50, tolerance: 0 }, two_rings))
  _ = user.send(Server.reworks.order(numbers[3], Seen.of(1), 50, 0, two_rings))
  swapped = user.send(Server.reworks.order(numbers[4], Seen.of(1), 50, 0, [])).number
  keeper.send(Server.parts_room.swap(swapped, two_rings))
  user.send(Server.bench.send_back(swapped, Seen.of(1), :damaged, "{name}'s note"))
  keeper.send(Server.parts_room.check_in(swapped, Seen.of(2), [50]))
}
