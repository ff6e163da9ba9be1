import json
import random
import ../helpers/samples { glacier_with, mouse_at, mouse_with }
import ./compass { Side }
import ./mouse { Mouse }
import ./names
import ./tasks { Goal }

// The first mouse has this goal, and another sits far off so that the game goes on without it.
fn trying(goal: Goal, mouse: Mouse, hour: Int) -> Contest {
  glacier = glacier_with([mouse, mouse_at("Other", 1300, 200)], hour: hour)
  Contest.resume(glacier, [Task { summer: glacier.summer, mouse: 0, goal }])
}

// Under a shade, a green mouse keeps just the weights that it has.
fn Contest.pass_shaded_hour(edit self) {
  place = @glacier.herd.mice[0].place()
  @tend(:shade, place)
  @pass_hour()
  @tend(:shade, place)
}

fn Contest.first_standing(self) -> tasks.Standing { @tasks[0].standing(@glacier) }
fn Contest.first_progress(self) -> Int { @tasks[0].progress(@glacier.herd) }

test "rounding off is only judged as the summer's last hour ends" {
  (hour, round, standing) = each(
    (11 * 24, 65, tasks.Standing.open),
    (574, 65, tasks.Standing.open),
    (575, 58, tasks.Standing.out_of_time),
    (575, 59, tasks.Standing.met),
  )
  var contest = trying(:round_off(59), mouse_with("Pip", 800, round: round), hour)
  contest.pass_shaded_hour()
  expect (contest.first_progress(), contest.first_standing()) == (round, standing)
}

test "a piece counts toward fattening at its weight when it broke off, and wins nothing" {
  var contest = trying(:fatten(180_000), mouse_at("Mother", 500, 400, support: 0, grams: 222), 0)
  contest.pass_shaded_hour()
  expect contest.glacier.herd.splits.map(split => split.child.weight) == [77_700]
  expect contest.first_progress() == 42_000
  while contest.glacier.herd.mice[0].coat.weight() < 152_300 {
    expect contest.ribbons() == 0
    contest.pass_hour()
  }

  expect contest.glacier.herd.mice[2].coat.weight() > 80_000
  expect contest.tasks.map(task => (task.mouse, task.ribbon)) == [(0, contest.glacier.hour - 1)]
}

test "a piece still counts once it's lost, but not in the next summer" {
  var contest = trying(:fatten(180_000), mouse_at("Mother", 850, 600, support: 0, grams: 222), 500)
  contest.pass_shaded_hour()
  while not contest.glacier.herd.mice[2].is_lost {
    expect contest.glacier.season() == :summer
    contest.tend(:dust, contest.glacier.herd.mice[2].place().toward(:south, 6)) catch _ {}
    contest.pass_hour()
  }

  expect contest.tasks[0].weight_shed(contest.glacier.herd) == 77_700
  expect Task { summer: 2, mouse: 0, goal: :fatten(0) }.weight_shed(contest.glacier.herd) == 0
}

test "fattening takes 50 g to the milligram" {
  (from, ribbons) = each((76_001, 0), (76_000, 1))
  var contest = trying(:fatten(from), mouse_at("Pip", 800, 400), 0)
  contest.pass_shaded_hour()
  expect contest.ribbons() == ribbons
}

test "a sitter wins as its last hour ends, with shades beside it" {
  (summer, hours) = each((1, 192), (2, 216), (5, 288))
  var contest = trying(:sit_still(hours - 2), mouse_at("Pip", 800, 400), (summer - 1) * 576 + 300)
  for x in [710, 890] { contest.tend(:shade, Point { x, y: 400 }) }

  contest.pass_hour()
  expect (contest.first_progress(), contest.ribbons()) == (hours - 1, 0)
  contest.pass_hour()
  expect (contest.first_progress(), contest.ribbons()) == (hours, 1)
}

test "a tumble or a shaded hour puts a sitter back at 0" {
  var tumbler = trying(:sit_still(215), mouse_at("Pip", 800, 400, support: 0), 900)
  var shaded = trying(:sit_still(215), mouse_at("Pip", 800, 400), 900)
  shaded.tend(:shade, Point { x: 889, y: 400 })
  tumbler.pass_hour()
  shaded.pass_hour()
  for contest in [tumbler, shaded] {
    expect (contest.first_progress(), contest.first_standing()) == (0, :open)
  }
}

test "the hours of one summer don't count in the next, where a failed task stays failed" {
  mice = [mouse_at("Pip", 500, 400), mouse_at("Tuft", 800, 400), mouse_at("Burr", 1100, 400)]
  var contest = Contest.resume(glacier_with(mice, hour: 575), [
    Task { summer: 1, mouse: 2, goal: :sit_still(190) },
  ])
  for _ in 0..3 {
    contest.pass_hour()
    contest.thaw()
  }

  expect (contest.first_standing(), contest.first_progress()) == (:out_of_time, 191)
  expect contest.current_tasks()[2] == Task { summer: 2, mouse: 2, goal: :sit_still(2) }
}

test "a ribbon outlasts its mouse" {
  var contest = trying(:fatten(0), mouse_at("Pip", 800, 820, support: 6000), 14 * 24)
  while not contest.glacier.herd.mice[0].is_lost { contest.pass_hour() }

  expect (contest.tasks[0].ribbon, contest.first_standing(), contest.ribbons()) == (336, :met, 1)
}

test "a loss comes before a ribbon in the same hour" {
  goal = each(Goal.fatten(0), Goal.round_off(50), Goal.sit_still(191))
  var contest = trying(goal, mouse_at("Pip", 800, 820, support: 0), 575)
  contest.pass_hour()
  expect (contest.first_standing(), contest.ribbons()) == (:mouse_lost, 0)
}

// The model keeps the glacier as it was at every hour, and works a summer out from that history.
// For each task, it gives the mouse and the hour of its ribbon.
fn modeled(history: [Glacier]) -> List<(Int, Int?)> {
  (start, summer) = (history[0].herd.mice, history[0].summer)
  var left = List.filled_by(start.size, id => Int(id)).filter(id => not start[id].is_lost)
  var results = List<(Int, Int?)>()
  for turn in 0..min(3, left.size) {
    id = left.sorted_by(id => {
      coat = start[id].coat
      ([coat.roundness(), (coat.weight() + 500) / 1000, -coat.percent_green()][turn], id)
    })[0]

    left.retain(other => other != id)
    passed = List.filled_by(history.size - 1, i => Int(i) + 1).first_where(passed => {
      not history[passed].herd.mice[id].is_lost and model_is_met(turn, id, history[..passed + 1])
    })

    results.push((id, passed.map(hours => (summer - 1) * 576 + hours - 1)))
  }

  results
}

fn model_is_met(turn: Int, id: Int, history: [Glacier]) -> Bool {
  (first, last) = (history[0], history[history.size - 1])
  (was, now) = (first.herd.mice[id], last.herd.mice[id])
  if turn == 0 {
    roundness = now.coat.roundness()
    return history.size == 577 and (roundness >= was.coat.roundness() + 15 or roundness >= 70)
  }

  if turn == 1 {
    pieces = last.herd.splits[first.herd.splits.size..].filter(split => split.parent.id == id)
    return now.coat.weight() + pieces.sum(split => split.child.weight) - was.coat.weight() >= 50_000
  }

  hours = [8, 9, 10, 11, 12][first.summer - 1] * 24
  history.size > hours and history[history.size - 1 - hours..history.size - 1].all(then => {
    then.herd.mice[id].trail == now.trail
      and then.ice.shades.all(shade => shade.distance(now.place()) >= 90.0)
  })
}

// A keeper who tries for the ribbons, and now and then shades the sitter by mistake.
fn chores_for(contest: Contest, edit rng: random.Rng) -> List<(Tool, Point)> {
  var chores = List<(Tool, Point)>()
  if contest.glacier.hour % 12 != 0 { return chores }
  for task in contest.current_tasks() {
    mouse = contest.glacier.herd.mice[task.mouse]
    match task.goal {
      :round_off(_) => chores.push((:dust, mouse.place().toward(Side.all[rng.below(8)], 8)))
      :fatten(_) => chores.push((:water, mouse.place().toward(:east, 5)))
      :sit_still(_) => {
        for shade in contest.glacier.ice.shades { chores.push((:shade, shade)) }

        weakest = mouse.pedestal.weakest_side()
        steps = if rng.chance(0.03) { 8 } else { 10 }
        for eighths in [0, 3, 5] {
          chores.push((:shade, mouse.place().toward(weakest.turned(eighths), steps)))
        }
      }
    }
  }

  chores
}

// Returns the contest, having checked each hour against a bare glacier, and each summer's ribbons.
fn play_against_model(seed: u32) -> Contest {
  var contest = Contest.begin(Glacier(seed)), bare = Glacier(seed), rng = random.new(seed)
  while bare.season() != :over {
    contest.thaw()
    bare.thaw()
    var history = List<Glacier>()
    while bare.season() == :summer {
      for (tool, point) in chores_for(contest, edit rng) {
        contest.tend(tool, point) catch _ {}
        bare.tend(tool, point) catch _ {}
      }

      history.push(bare)
      contest.pass_hour()
      bare.pass_hour()
      expect contest.glacier == bare
    }

    history.push(bare)
    expect contest.current_tasks()
        .map(task => (Int(task.mouse), task.ribbon.map(hour => Int(hour))))
      == modeled(history)
  }

  contest
}

test "whole games give the ribbons that the model does, and play out as they would with no tasks" {
  set_time_limit(120s)
  var won = List<Task>()
  for seed in 1..=4 {
    won.extend(play_against_model(u32(seed)).tasks.filter(task => task.ribbon is not none))
  }

  // These games would show little if some kind of task were never met in them.
  expect won.any(task => task.goal is :round_off(_))
  expect won.any(task => task.goal is :fatten(_))
  expect won.any(task => task.goal is :sit_still(_))
}

// The game as it's saved, with every name and choice left out.
fn without_names(contest: Contest) -> Text {
  glacier = contest.glacier
  json.fill(
    "[?, ?, ?, ?, ?]",
    glacier.hour,
    glacier.ice,
    glacier.herd.splits,
    contest.tasks,
    glacier.herd.mice.map(
      mouse => (
        mouse.born,
        mouse.birthplace,
        mouse.coat,
        mouse.pedestal,
        mouse.trail,
        mouse.is_lost,
      )
    ),
  )
}

// A plain model of the rules under "Names" in README.md. It's told who has split, and who is lost.
data Register { given: List<Text>, waiting: Map<Int, Text> = Map() }

// Returns false if the name is refused.
fn Register.choose(edit self, id: Int, typed: Str) -> Bool {
  name = typed.trim()
  if name.char_count() > 12 or @given.has(name) { return false }
  if @waiting.any((other, waiting) => other != id and waiting == name) { return false }
  if name == "" { _ = @waiting.swap_remove(id) } else { @waiting[id] = name }
  true
}

fn Register.follow(edit self, glacier: Glacier) {
  @waiting.retain((id, _) => not glacier.herd.mice[id].is_lost)
  for split in glacier.herd.splits.filter(split => split.child.id >= @given.size) {
    free = names.in_order(glacier.seed).filter(name => not (@given + @waiting.values()).has(name))
    @given.push(@waiting.swap_remove(split.parent.id) else free[0])
  }
}

test "whole games give the names that the model does, and play out as they would with none" {
  set_time_limit(120s)
  var pieces = List<Text>()
  for seed in [u32(1), 2, 3] {
    var named = Contest.begin(Glacier(seed)), plain = copy named, rng = random.new(seed)
    var model = Register { given: named.glacier.herd.mice.map(mouse => mouse.name) }
    wishes = names.in_order(seed)[4..14] + ["", "  ", " Björk ", "Mo", "Snorri", "Little Mosses"]
    while plain.glacier.season() != :over {
      id = rng.below(model.given.size)
      if rng.chance(0.02) and not plain.glacier.herd.mice[id].is_lost {
        typed = wishes[rng.below(wishes.size)]
        if model.choose(id, typed) {
          named.name_next_piece(id, typed)
        } else {
          expect named.name_next_piece(id, typed) fails _
        }
      }

      chores = chores_for(plain, edit rng)
      named.tend_for_an_hour(chores)
      plain.tend_for_an_hour(chores)
      model.follow(plain.glacier)
      expect named.glacier.herd.mice.map(mouse => (mouse.name, mouse.next_name else ""))
        == List.filled_by(model.given.size, i => (model.given[i], model.waiting.get(i) else ""))
    }

    expect without_names(named) == without_names(plain)
    pieces.extend(model.given[6..])
  }

  // These games would show little if no piece had a name of the keeper's own.
  expect pieces.has("Björk") or pieces.has("Mo") or pieces.has("Snorri")
}

fn Contest.tend_for_an_hour(edit self, chores: [(Tool, Point)]) {
  @thaw()
  for (tool, point) in chores {
    @tend(tool, point) catch _ {}
  }

  @pass_hour()
}
