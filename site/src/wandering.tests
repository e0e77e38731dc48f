// Two tabs wander among a few puzzles by every route, beside a plain model of what each should
// show.
import random { Rng }
import test_tabs { css, role }
import ./playing { Player, new_player, pause }

with test_tabs

// A puzzle, as its ornament's title and its number.
type Place = (Text, Int)

// `glued` has the joints of each puzzle's first gap that have glue, and `visited` is in order.
data Model { glued: Map<Place, List<Int>> = Map(), visited: List<Place> = [] }

// `trail` is the tab's history, up to the puzzle on show.
data Wanderer { player: Player, trail: List<Place> }

fn Model.glue_on(self, place: Place) -> List<Int> { @glued.get(place) else [] }

fn Wanderer.place(self) -> Place { @trail[@trail.size - 1] }

fn address_of(place: Place) -> Text { "/#{place.0.lower_ascii()}-{place.1}" }

fn Wanderer.toggle_glue(self, edit model: Model, joint: Int) {
  @player.press(0, joint)
  glued = model.glue_on(@place())
  model.glued[@place()] = if glued.has(joint) {
    glued.filter(it => it != joint)
  } else {
    (glued + [joint]).sorted()
  }
}

// Both of these ornaments are 8 cells wide.
fn Wanderer.move(edit self, edit model: Model, edit rng: Rng) {
  tab = @player.tab
  here = @place()
  other: Text = if here.0 == "Pineapple" { "Strawberry" } else { "Pineapple" }
  var next: Place = (here.0, 1 + rng.below(3))
  match rng.below(6) {
    0 => {
      next.1 = here.1 + 1
      while not model.glue_on(next).is_empty() { next.1 += 1 }
      tab.click("New puzzle")
    }
    1 => {
      next = model.visited.last_where(it => it.0 == other) else (other, 1)
      tab.click(role(:tab, other))
    }
    2 => {
      tab.click("Book")
      tab.type("Go to No.", "{next.1}")
      tab.click("Go")
      pause()
    }
    3 => {
      next.0 = other
      tab.visit(address_of(next))
    }
    4 if @trail.size > 1 => {
      _ = @trail.pop()
      next = @place()
      tab.back()
    }
    else => {
      next = here
      tab.reload()
    }
  }

  if next != @place() { @trail.push(next) }
  model.visited.push(next)
}

fn Wanderer.expect_to_match(self, model: Model) {
  (tab, place) = (@player.tab, @place())
  expect (@player.heading(), tab.address()) == ("{place.0} No. {place.1}", address_of(place))
  first_gap = tab.texts(css("#gaps li"))[0]
  glued = [1, 2, 3].filter(joint => first_gap.contains("Glue after cell {joint}."))
  expect glued == model.glue_on(place)
}

test "however two tabs move about, each puzzle has just the marks that were made on it" {
  set_time_limit(240s)
  var rng = random.new(each(1, 2))
  start: Place = ("Pineapple", 1)
  var model = Model { visited: [start] }
  var wanderers = List.filled_by(2, _ => Wanderer { player: new_player(), trail: [start] })
  for _ in 0..30 {
    edit mover = wanderers[rng.below(2)]
    mover.move(edit model, edit rng)
    if rng.chance(0.7) { mover.toggle_glue(edit model, 1 + rng.below(3)) }
    for wanderer in wanderers { wanderer.expect_to_match(model) }
  }

  for wanderer in wanderers {
    title = wanderer.place().0
    numbers = model.glued.keys()
      .filter(it => it.0 == title and not model.glue_on(it).is_empty())
      .map(it => it.1)
    expect wanderer.player.book()[1..] == numbers.sorted().map(number => "No. {number}, started")
  }
}
