// What the scenes share for setting up and reading the server. page_helpers.tests has the same for
// the page.
//
// `Server.FILE.NAME(…)` makes the call that the page would. A client's `send` sends it and returns
// the result, or fails as it would on the page. `post_call` returns the whole reply.
import calls { ExportCall, Seen }
import server/scenarios {
  Checkpoint, TestClient, anonymous, as_user, becomes_true, checkpoint, last_as_reply,
}
import ../share/stacks { Spacing, Stack, Thickness }
import ./account
import ./bench
import ./bins { Count }
import ./lens_notice
import ./orders { NewLens }
import ./parts_room
import ./people
import ./reset
import ./roles { Role }
import ./stock
import ./tickets { Ticket }

// ## People

// The settings in `play` add an admin, who is `signed_in("admin")`.
pub fn signed_in(name: Str) -> TestClient {
  signing_in = Server.account.sign_in("{name.lower_ascii()}@example.com", "a-password")
  as_user(name).with_login(anonymous().post_call(signing_in))
}

// Returns someone whom the admin has invited, and their account's id.
pub fn invited(name: Str, role: Role = :assembler) -> (TestClient, Text) {
  (admin, since) = (signed_in("admin"), checkpoint())
  admin.send(Server.people.invite(name, "{name.lower_ascii()}@example.com", role))
  anonymous().send(Server.reset.set_password(mailed_code(name, since), "a-password"))
  (signed_in(name), id_of(admin, name))
}

// Returns an assembler who has accepted their invitation.
pub fn joined(name: Str) -> TestClient { invited(name).0 }

pub fn id_of(staff: TestClient, name: Str) -> Text {
  everyone = staff.send(Server.people.list())
  copy (everyone.first_where(it => it.email == "{name.lower_ascii()}@example.com")
    else panic("not listed")).id
}

// Returns the code at the end of the link in the newest mail to them.
pub fn mailed_code(name: Str, since: Checkpoint) -> Text {
  to_them: Text = "MAIL {name.lower_ascii()}@example.com"
  expect becomes_true(20s, () => not since.outgoing_calls(to_them).is_empty())
  line = copy last_as_reply(since.outgoing_calls(to_them)).body.lines()[0]
  Text(line.cut('#').1 else panic("the mail starts with its link"))
}

// ## The stock

// Returns a keeper called Kim, who has listed these thicknesses with this many rings of each. They
// run low at 2.
pub fn stocked(bins: [(Thickness, Count)]) -> TestClient {
  (kim, _) = invited("Kim", :keeper)
  for (thickness, rings) in bins { kim.send(Server.stock.add(thickness, rings, 2)) }
  kim
}

pub fn nine_of_each() -> TestClient { stocked([(10, 9), (20, 9), (50, 9), (100, 9), (300, 9)]) }

// Each thickness, with how many of its rings are on the shelf and how many of those are reserved.
pub fn counts(keeper: TestClient) -> List<(Int, Int, Int)> {
  keeper.send(Server.stock.list()).map(line => (Int(line.thickness), line.on_shelf, line.reserved))
}

// What a recount or a removal sends, from a screen that's up to date.
pub fn seen_bin(keeper: TestClient, thickness: Thickness) -> Seen<Int> {
  Seen.of(keeper.send(Server.stock.one(thickness)).revision)
}

pub fn save_count(keeper: TestClient, thickness: Thickness, rings: Count, confirmed: [Int] = []) {
  keeper.send(Server.stock.recount(thickness, seen_bin(keeper, thickness), rings, confirmed))
}

pub fn unlist(keeper: TestClient, thickness: Thickness) {
  keeper.send(Server.stock.remove(thickness, seen_bin(keeper, thickness)))
}

// ## Orders

pub fn exactly(spacing: Spacing, lens: NewLens = "L-1") -> ExportCall<Ticket> {
  Server.bench.order(lens, spacing, 0)
}

// Ann joins and orders this stack, and the keeper fills it as order 1. Returns the keeper and Ann.
pub fn with_filled_order(
  keeper: TestClient,
  rings: Stack,
  lens: NewLens = "L-1",
) -> (TestClient, TestClient) {
  ann = joined("Ann")
  expect ann.send(exactly(rings.sum(), lens)).rings == rings
  keeper.send(Server.parts_room.fill(1))
  (keeper, ann)
}

// Kim has canceled Ann's order of 100 ± 2 for A-2, so its card stays on the bench.
pub fn with_a_2_canceled() -> (TestClient, TestClient) {
  (kim, ann) = (stocked([(100, 99)]), joined("Ann"))
  kim.send(Server.bench.cancel(ann.send(Server.bench.order("A-2", 100, 2)).number, ""))
  (kim, ann)
}

pub fn newest_stack(assembler: TestClient) -> List<Thickness> {
  assembler.send(Server.bench.recent())[0].rings
}

// The numbers that the person's notice lists, and how many more it counts.
pub fn noticed(person: TestClient, lens: NewLens) -> (List<Int>, Int) {
  notice = person.send(Server.lens_notice.stacks(lens))
  (notice.newest.map(ticket => ticket.number), notice.more)
}
