// Plays generated steps on the whole server and on a plain model, which is written from NOTES.md.
// The proofs leave out that a check-in or a swap succeeds, and what the keeper's queries show.
import calls { Seen }
import extra/data_table { Query }
import server/scenarios { TestClient, kill, start }
import ../share/stacks { Thickness }
import ./choosing { Supply }
import ./choosing_model { slowly_chosen, slowly_collected }
import ./helpers { joined, noticed, seen_bin, stocked }
import ./main { play }
import ./orders { NewLens, Status }

// With so few values, steps often meet at one order or one bin.
type Person = kim | ann | bo

table Ring | thickness: Thickness {
  thin     | 10
  middle   | 20
  thick    | 50
}

// The first two are ways to write one lens's name.
table Name | text: NewLens | lens: Int {
  plain    | "L-1"         | 1
  sloppy   | " l-1 "       | 1
  longer   | "L-10"        | 2
}

type Number = Int where 1 <= it <= 10
type Few = Int where 0 <= it <= 4

type Deed =
  | order(Name, Ring, Ring, tolerance: Few)
  | cancel(Number)
  | fill(Number)
  | send_back(Number)
  | undo_return(Number)
  | check_in(Number, scrapped: Ring?)
  | rework(Number, Ring, Ring, tolerance: Few, damaged: Ring?)
  | swap(Number, scrapped: Ring?)
  | list(Ring, Few)
  | receive(Ring, Few)
  | recount(Ring, Few)
  | remove(Ring)

type Turn = by_keeper(Deed) | by(Person, Deed) | restart
type Turns = List<Turn> where it.size <= 20

// Only a rework has an `original`, and `spare` rings, which it hands back undamaged.
data ModelOrder {
  owner: Person,
  lens: Int,
  rings: List<Thickness>,
  collected: List<Thickness>,
  original: Int? = none,
  spare: List<Thickness> = [],
  status: Status = :waiting,
  steps: Int = 0,
}

data Model { shelf: Map<Thickness, Int>, orders: List<ModelOrder> = [] }

fn Model.rings_in(self, thickness: Thickness, statuses: [Status]) -> Int {
  @orders
    .filter(order => statuses.has(order.status))
    .sum(order => order.collected.count(it => it == thickness))
}

fn Model.reserved(self, thickness: Thickness) -> Int { @rings_in(thickness, [:waiting]) }

// Returns false, and changes nothing, if the deed should be refused.
fn Model.apply(edit self, person: Person, deed: Deed) -> Bool {
  is_keeper = person is :kim
  match deed {
    :order(name, a, b, tolerance) => @order(person, name.lens, spacing_of(a, b), tolerance)
    :cancel(number) => @move(person, number, :waiting, :canceled)
    :send_back(number) =>
      not @is_being_reworked(number) and @move(person, number, :filled, :returning)
    :undo_return(number) => @move(person, number, :returning, :filled)
    :fill(number) => is_keeper and @orders.get(number - 1)?.original is none and @fill(number)
    :rework(number, a, b, tolerance, damaged) =>
      @rework(person, number, spacing_of(a, b), tolerance, damaged)
    :swap(number, scrapped) => is_keeper and @swap(number, scrapped)
    :check_in(number, scrapped) => is_keeper and @check_in(number, scrapped)
    :list(ring, rings) => is_keeper and not @shelf.has(ring.thickness) and @count(ring, rings)
    :receive(ring, rings) =>
      is_keeper and @shelf.get(ring.thickness) is some(had) and @count(ring, had + rings + 1)
    :recount(ring, rings) => is_keeper and @shelf.has(ring.thickness) and @count(ring, rings)
    :remove(ring) => is_keeper
      and @reserved(ring.thickness) == 0
      and @shelf.swap_remove(ring.thickness) is not none
  }
}

fn spacing_of(a: Ring, b: Ring) -> Int { a.thickness + b.thickness + 1 }

fn Model.choose(
  self,
  owner: Person,
  lens: Int,
  spacing: Int,
  tolerance: Int,
  own: [Thickness],
) -> ModelOrder? {
  var free = Supply()
  for thickness, rings in @shelf { free[thickness] = rings - @reserved(thickness) }
  rings = try slowly_chosen(free, spacing, tolerance, own)
  collected = slowly_collected(rings, own).map(ring => Thickness(ring))
  ModelOrder { owner, lens, rings: rings.map(ring => Thickness(ring)), collected }
}

fn Model.order(edit self, owner: Person, lens: Int, spacing: Int, tolerance: Int) -> Bool {
  @orders.push(@choose(owner, lens, spacing, tolerance, []) else return false)
  true
}

fn Model.is_being_reworked(self, number: Int) -> Bool {
  @orders.any(order => order.original == number and order.status is :waiting)
}

fn Model.rework(
  edit self,
  person: Person,
  number: Int,
  spacing: Int,
  tolerance: Int,
  damaged: Ring?,
) -> Bool {
  original = copy (@orders.get(number - 1) else return false)
  if original.owner != person or original.status != :filled or @is_being_reworked(number) {
    return false
  }

  sound = apart_from(original.rings, damaged) else return false
  usable = sound.filter(ring => @shelf.has(ring))
  order = @choose(person, original.lens, spacing, tolerance, usable) else return false
  if order.collected.is_empty() and order.rings == original.rings { return false }
  spare = slowly_collected(sound.map(ring => Int(ring)), order.rings).map(ring => Thickness(ring))
  @orders.push(ModelOrder { ..order, original: number, spare })
  true
}

fn Model.swap(edit self, number: Number, scrapped: Ring?) -> Bool {
  rework = copy (@orders.get(number - 1) else return false)
  original = rework.original else return false
  sound = apart_from(rework.spare, scrapped) else return false
  if sound.any(ring => not @shelf.has(ring)) or not @fill(number) { return false }
  for ring in sound { @shelf.get_or_insert(ring, 0) += 1 }
  @move(:kim, original, :filled, :reworked)
}

// This is none if the ring that's ticked isn't there.
fn apart_from(take rings: List<Thickness>, ticked: Ring?) -> List<Thickness>? {
  if ticked is some(ring) { _ = rings.remove(try rings.find(ring.thickness)) }
  rings
}

fn ticks(ticked: Ring?) -> List<Thickness> { [ticked].filter_map(ring => ring?.thickness) }

fn Model.move(edit self, person: Person, number: Int, from: Status, to: Status) -> Bool {
  order = @orders.get(number - 1) else return false
  if order.status != from or (person != :kim and person != order.owner) { return false }
  @orders[number - 1].status = to
  @orders[number - 1].steps += 1
  true
}

fn Model.fill(edit self, number: Number) -> Bool {
  if not @move(:kim, number, :waiting, :filled) { return false }
  for ring in @orders[number - 1].collected { @shelf.get_or_insert(ring, 0) -= 1 }
  true
}

fn Model.check_in(edit self, number: Number, scrapped: Ring?) -> Bool {
  sound = apart_from((@orders.get(number - 1) else return false).rings, scrapped) else return false
  if sound.any(ring => not @shelf.has(ring)) { return false }
  if not @move(:kim, number, :returning, :returned) { return false }
  for ring in sound { @shelf.get_or_insert(ring, 0) += 1 }
  true
}

fn Model.count(edit self, ring: Ring, rings: Int) -> Bool {
  for number in reverse 1..=@orders.size {
    if rings < @reserved(ring.thickness) and @orders[number - 1].collected.has(ring.thickness) {
      _ = @move(:kim, number, :waiting, :canceled)
    }
  }

  @shelf[ring.thickness] = rings
  true
}

// Returns the status of the server's reply.
fn Model.send(self, client: TestClient, kim: TestClient, deed: Deed) -> Int {
  reply = match deed {
    :order(name, a, b, tolerance) =>
      client.post_call(Server.bench.order(name.text, spacing_of(a, b), tolerance))
    :cancel(number) => client.post_call(Server.bench.cancel(number, ""))
    :fill(number) => client.post_call(Server.parts_room.fill(number))
    :send_back(number) =>
      client.post_call(Server.bench.send_back(number, @seen_order(number), :damaged, ""))
    :undo_return(number) => client.post_call(Server.bench.undo_return(number, @seen_order(number)))
    :check_in(number, scrapped) =>
      client.post_call(Server.parts_room.check_in(number, @seen_order(number), ticks(scrapped)))
    :rework(number, a, b, tolerance, damaged) => client.post_call(
      Server.reworks.order(number, @seen_order(number), spacing_of(a, b), tolerance, ticks(damaged))
    )
    :swap(number, scrapped) => client.post_call(Server.parts_room.swap(number, ticks(scrapped)))
    :list(ring, rings) => client.post_call(Server.stock.add(ring.thickness, rings, 0))
    :receive(ring, rings) => client.post_call(Server.stock.receive(ring.thickness, rings + 1))
    :recount(ring, rings) => client.post_call(
      Server.stock.recount(
        ring.thickness,
        @seen_ring(kim, ring),
        rings,
        kim.send(Server.stock.shortage(ring.thickness, rings)).numbers,
      )
    )
    :remove(ring) => client.post_call(Server.stock.remove(ring.thickness, @seen_ring(kim, ring)))
  }

  reply.status()
}

fn Model.seen_order(self, number: Number) -> Seen<Int> {
  Seen.of(@orders.get(number - 1)?.steps else 0)
}

fn Model.seen_ring(self, kim: TestClient, ring: Ring) -> Seen<Int> {
  if @shelf.has(ring.thickness) { seen_bin(kim, ring.thickness) } else { Seen.of(0) }
}

fn Model.numbers(self, is_wanted: fn(ModelOrder) -> Bool) -> List<Int> {
  List.filled_by(@orders.size, i => i + 1).filter(number => is_wanted(@orders[number - 1]))
}

fn Model.expect_same_stock(self, kim: TestClient) {
  lines = kim.send(Server.stock.list())
  expect lines.map(line => line.thickness) == @shelf.keys().sorted()
  for line in lines {
    expect line.on_shelf == @shelf.get(line.thickness)
    expect line.reserved == @reserved(line.thickness)
    expect line.free == line.on_shelf - line.reserved
    expect line.used == @rings_in(line.thickness, [:filled, :returning, :returned, :reworked])
  }
}

fn Model.expect_same_screens(self, clients: [TestClient]) {
  for person in Person.all {
    rows = clients[Int(person)].send(Server.order_list.page(Query {})).rows
    expect rows.map(row => row.number).reversed()
      == @numbers(order => person is :kim or order.owner == person)
    for row in rows {
      expect row.rings == @orders[row.number - 1].rings
        and row.status == @orders[row.number - 1].status
    }

    for name in Name.all {
      stacks = @numbers(order => {
        order.lens == name.lens
          and order.status is :waiting | :filled
          and (person is :kim or order.owner == person)
      })

      expect noticed(clients[Int(person)], name.text)
        == (stacks.reversed()[..min(3, stacks.size)], max(0, stacks.size - 3))
    }
  }

  kim = clients[Int(Person.kim)]
  (to_fill, to_check_in) =
    (kim.send(Server.parts_room.to_fill()), kim.send(Server.parts_room.to_check_in()))
  expect to_fill.oldest.map(ticket => ticket.number) == @numbers(order => order.status is :waiting)
  expect to_check_in.oldest.map(ticket => ticket.number)
    == @numbers(order => order.status is :returning)
  expect kim.send(Server.parts_room.backlog()) == to_fill.size + to_check_in.size
  for thickness, rings in @shelf {
    holders = kim.send(Server.parts_room.holding(thickness)).oldest.map(ticket => ticket.number)
    expect holders == @numbers(order => order.status is :waiting and order.collected.has(thickness))
    expect kim.send(Server.stock.history(thickness, none)).lines[0].balance == rings
  }
}

// This leaves orders 1 and 2 coming back, 3 filled, 4 waiting, and 6 waiting to rework 5, so
// that any deed may succeed.
const opening: List<Turn> = [
  :by(:ann, :order(:plain, :thin, :thin, 1)),
  :by(:bo, :order(:longer, :thin, :thick, 1)),
  :by(:ann, :order(:sloppy, :thin, :thin, 1)),
  :by(:bo, :order(:plain, :thick, :thick, 1)),
  :by_keeper(:fill(1)),
  :by_keeper(:fill(2)),
  :by_keeper(:fill(3)),
  :by(:ann, :send_back(1)),
  :by(:bo, :send_back(2)),
  :by(:ann, :order(:plain, :thin, :thick, 1)),
  :by_keeper(:fill(5)),
  :by(:ann, :rework(5, :thin, :thin, 1, none)),
]

test "the server agrees with a plain model" (turns: Turns) with scenarios {
  set_time_limit(3m)
  play(() => {
    var scene = Scene()
    for turn in opening + turns { scene.take_turn(turn) }
    scene.model.expect_same_screens(scene.clients)
  })
}

// The stock may change while a rework waits. If its swap is refused, it's canceled.
data Round {
  meanwhile: StockChange,
  scrapped: Ring?,
  to: (Ring, Ring),
  tolerance: Few,
  damaged: Ring?,
}

type StockChange = list(Ring, Few) | recount(Ring, Few) | remove(Ring)
type Rounds = List<Round> where it.size <= 5

// The turns above seldom name the right orders for one rework to follow another.
test "the server agrees with the model as one lens is reworked" (rounds: Rounds) with scenarios {
  set_time_limit(3m)
  play(() => {
    var scene = Scene()
    for turn in opening { scene.take_turn(turn) }
    for Round { meanwhile, scrapped, to, tolerance, damaged } in rounds {
      scene.take_turn(:by_keeper(match meanwhile {
        :list(ring, rings) => :list(ring, rings)
        :recount(ring, rings) => :recount(ring, rings)
        :remove(ring) => :remove(ring)
      }))

      newest = scene.model.orders.size
      scene.take_turn(:by_keeper(:swap(newest, scrapped)))
      scene.take_turn(:by(:ann, :cancel(newest)))
      filled = scene.model.numbers(order => order.status is :filled).last() else never
      scene.take_turn(:by(:ann, :rework(filled, to.0, to.1, tolerance, damaged)))
    }

    scene.model.expect_same_screens(scene.clients)
  })
}

data Scene { clients: List<TestClient>, model: Model }

fn Scene.new() -> Scene {
  Scene {
    clients: [stocked([(10, 10), (50, 5)]), joined("Ann"), joined("Bo")],
    model: Model { shelf: Map.of([(Thickness(10), 10), (Thickness(50), 5)], bin => bin) },
  }
}

fn Scene.take_turn(edit self, turn: Turn) {
  (person, deed) = match turn {
    :by_keeper(deed) => (Person.kim, deed)
    :by(person, deed) => (person, deed)
    :restart => {
      kill()
      return start([])
    }
  }

  status = @model.send(@clients[Int(person)], @clients[Int(Person.kim)], deed)
  expect if @model.apply(person, deed) { status == 200 } else { 400 <= status < 500 }
  @model.expect_same_stock(@clients[Int(Person.kim)])
}
