import ./air
import ./careful_diver
import ./finds
import ./kit { Kit }
import ./openings { riding_the_bell }
import ./view

fn Season.stores(self) -> Stores {
  :in_port(visit) = @stage else panic("the boat isn't in port")
  visit.stores()
}

// Has the careful diver raise this many of the wreck's finds.
fn Season.raise(edit self, count: Int) {
  wanted = finds.in_wreck(@expedition().ship).first_items(count)
  for action in careful_diver.plan(@expedition(), wanted) { @play(action) }
}

test "all 24 finds can be raised in one season, with what its own gold buys" {
  set_time_limit(120s)
  var season = Season.new()
  for _ in 0..2 {
    season.raise(8)
    season.leave_wreck()
    season.buy(:bag)
    while season.stores().air < 10_000 * air.litre { season.buy(:air) }
    season.sail()
  }

  season.raise(8)
  season.leave_wreck()
  expect season.stage is :over and season.takings == [5000, 7500, 10_000]
  expect season.purse() == 22_500 - season.spent()
}

test "a wreck can't be left from under water" {
  var season = Season.new()
  season.play(:move(:down))
  expect season.leave_wreck() fails :under_water
  season.play(:move(:up))
  expect season.leave_wreck() succeeds
}

test "a blackout pays half of that wreck's gold, and leaves the purse alone" {
  var season = Season.new()
  season.raise(4)
  season.leave_wreck()
  season.sail()
  season.raise(1)
  while season.expedition().ending is none { season.play(:move(:down)) }
  season.leave_wreck()
  expect season.takings == [1050, 100] and season.purse() == 1150
}

test "kit on a find that's still on its way up is lost, with its air" {
  var season = Season.new()
  for action in view.actions_for(riding_the_bell) { season.play(action) }
  while not season.expedition().is_surfaced() { season.play(:head_back) }
  before = copy season.expedition()
  expect before.air.bagged > 0 and before.loads[0].heading() == :up

  season.leave_wreck()
  expect season.purse() == 0
  expect season.stores()
    == Stores { kit: Kit { bags: 3, leads: 3, lines: 2 }, air: before.air.stored() }
}

test "a purchase from an earlier visit can't be undone" {
  var season = Season.new()
  season.raise(1)
  season.leave_wreck()
  season.buy(:lead)
  season.sail()
  expect season.undo() fails :not_in_port
  season.leave_wreck()
  expect season.undo() fails :nothing_to_undo
  expect season.purse() == 0 and season.stores().kit.leads == 5
}

type Step = buy(Ware) | undo | sail | leave_wreck | play(Action)
type Steps = List<Step> where it.size <= 40

// This keeps a purse of its own, coin by coin.
test "the purse is the takings less what's spent, whatever is tried" (steps: Steps) {
  var season = Season.new(), purse = 1050, receipts = List<Int>()
  season.raise(4)
  season.leave_wreck()
  for step in steps {
    {
      match step {
        :buy(ware) => {
          season.buy(ware)
          receipts.push([800, 100, 100, 200][Int(ware)])
          purse -= receipts[receipts.size - 1]
        }
        :undo => {
          season.undo()
          purse += receipts.pop() else panic("there was nothing to undo")
        }
        :sail => {
          season.sail()
          receipts.clear()
        }
        :leave_wreck => season.leave_wreck()
        :play(action) => season.play(action)
      }
    } catch _ {}

    expect season.purse() == purse and purse >= 0 and season.spent() == 1050 - purse
  }
}
