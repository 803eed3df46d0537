// A player for tests, who raises finds by the same actions that a person has.
import ./air
import ./finds { Find }
import ./game { Action, Game }
import ./load { Load }
import ./wreck { Direction, Ship, Spot }

const reserve = 30 * air.litre

// Returns the number of steps from each spot to the nearest goal, through spots that fit.
pub fn distances(goals: [Spot], fits: fn(Spot) -> Bool) -> Map<Spot, Int> {
  var steps = Map.of(goals, goal => (goal, 0)), queue = copy goals, done = 0
  while done < queue.size {
    spot = queue[done]
    done += 1
    for direction in Direction.all {
      next = spot.neighbor(direction) else continue
      if steps.has(next) or not fits(next) { continue }
      steps[next] = steps[spot] + 1
      queue.push(next)
    }
  }

  steps
}

pub fn downhill(steps: Map<Spot, Int>, from: Spot) -> Direction {
  ways = [Direction.left, :right, :up, :down]
  ways.first_where(way => from.neighbor(way) is some(next) and steps.get(next) == steps[from] - 1)
    else panic("there's no way on")
}

fn has_open_sky(ship: Ship, spot: Spot) -> Bool {
  spot.depth == 0 or spot.open_neighbor(ship, :up) is some(above) and has_open_sky(ship, above)
}

fn more_lift(target: Load) -> Action {
  :work(if target.is_full() { :tie_bag } else { :inflate })
}

// What to do next with a load that's in hand, and has to go this way through the wreck.
fn steer(game: Game, target: Load, way: Direction) -> Action {
  low = if way is :up { 1 } else { -load.gentle }
  high = if way is :down { -1 } else { load.gentle }
  if target.pull() < low {
    if target.leads > 0 { :work(:remove_lead) } else { more_lift(target) }
  } else if target.pull() > high {
    :work(if game.spare_leads() > 0 { :add_lead } else { :deflate })
  } else if way is :left | :right {
    :move(way)
  } else {
    :wait
  }
}

// What to do next to make a load just light enough that it comes up gently with its bags full.
// Returns none once it can be left to rise.
fn prepare_ascent(target: Load) -> Action? {
  pull_when_full = target.bags * load.bag_size - target.weight()
  if pull_when_full <= 0 {
    return :work(if target.leads > 0 { :remove_lead } else { :tie_bag })
  }

  if pull_when_full > load.gentle { return :work(:add_lead) }
  if target.pull() <= 0 { :work(:inflate) } else { none }
}

// Plays until the find is aboard or the game ends, and adds what it did to `actions`.
fn raise_one(edit game: Game, find: Find, edit actions: List<Action>) {
  exits = wreck.all_spots().filter(spot => has_open_sky(game.ship, spot))
  to_open_water = distances(exits, spot => load.has_room(game.ship, spot))
  var to_load = Map<Spot, Int>(), needs_air = false
  while game.ending is none and not game.loads[find.place()].is_aboard {
    target = game.loads[find.place()]
    is_outside = to_open_water[target.spot] == 0
    is_on_its_way = is_outside and prepare_ascent(target) is none
    needs_air = not game.is_surfaced() and (needs_air or game.spare_air() < reserve)

    action: Action = if is_on_its_way or needs_air {
      :head_back
    } else if game.load_in_reach() != find.place() {
      if to_load.get(target.spot) != 0 {
        to_load = distances([target.spot], spot => spot.is_open(game.ship))
      }

      :move(downhill(to_load, game.diver))
    } else if game.held is none {
      :grip
    } else if is_outside {
      prepare_ascent(target) else :wait
    } else {
      steer(game, target, downhill(to_open_water, target.spot))
    }

    game.play(action)
    actions.push(action)
    if actions.size > 20_000 { panic("the diver is getting nowhere with the {find.title}") }
  }
}

// Raises those of the wanted finds that are in this wreck, in turn, and returns what it did.
pub fn raise(edit game: Game, wanted: [Find] = Find.all) -> ignorable List<Action> {
  var actions = List<Action>()
  for find in wanted {
    if find.ship() == game.ship { raise_one(edit game, find, edit actions) }
  }

  actions
}

// Returns the actions that would raise them, for a season or a player to play.
pub fn plan(take game: Game, wanted: [Find] = Find.all) -> List<Action> { raise(edit game, wanted) }
