// The game that's being played: its glacier and tasks, its clock, and the browser's copy of it.
import browser
import json { Json }
import storage
import widgets/dialog
import widgets/toasts
import ./journal
import ./rules/calendar { hours_per_day }
import ./rules/contest { Contest, Ribbons, all_fit }
import ./rules/field { Point }
import ./rules/forecast { Forecast }
import ./rules/glacier { Glacier }
import ./rules/ice { Tool }
import ./rules/mouse { Tumble }
import ./rules/tasks { Task }

const milliseconds_per_hour = 200.0
const hurried_speed = 4.0

// A hidden tab gets no frames, so a longer gap between two counts as this long.
const longest_frame = 250.0

pub type Saved { glacier: Glacier? = none, tasks: List<Task> = [] }
  // allow(slow-guard): A game has at most 15 tasks.
  claim @tasks.is_empty() or (@glacier is some(glacier) and all_fit(@tasks, glacier))

pub Saved is Json

pub fn Saved.contest(self) -> Contest? { Contest.resume(try @glacier, @tasks) }

live saved = storage.slot("moss", Saved {}, on.outside_change: take_over_saved_game())

// The best total has a slot of its own, so that it outlasts any herd, and a damaged save.
data Best { ribbons: Ribbons = 0 }
Best is Json

live best = storage.slot("moss-best", Best {})
pub live best_total = @best.value.ribbons

pub var contest: Contest = saved_or_new(@saved.value)
pub live glacier = @contest.glacier
var forecast = Forecast(@glacier)

// The mouse to watch until the keeper picks one. It isn't live, so it stays watched if it's lost.
pub var first_found = @glacier.herd.first_on_ice() else 0

pub var is_newcomer = @saved.value.glacier is none
pub var is_playing = false
pub var is_hurried = false

// How much of the glacier's current hour has gone by.
pub var hour_fraction = 0.0

pub live season = @glacier.season()
pub live outlooks = @forecast.outlooks(@glacier)

// Whatever becomes of this tab, every name and tumble that it has shown is in the save.
tested claim @saved.has_failed
  or if @saved.value.glacier is some(kept) {
    travels_on(kept) == travels_on(@glacier)
  } else {
    @glacier.herd.mice.all(mouse => mouse.trail.is_empty())
  }

// So is every ribbon.
tested claim @saved.has_failed
  or @saved.value.tasks.count(task => task.ribbon is not none) == @contest.ribbons()

// And every name that's waiting for a piece.
tested claim @saved.has_failed
  or (@saved.value.glacier.map(kept => choices_on(kept)) else []) == choices_on(@glacier)

fn choices_on(shown: Glacier) -> List<(Text, Text)> {
  shown.herd.mice.filter_map(mouse => (mouse.name, try mouse.next_name))
}

fn travels_on(shown: Glacier) -> List<(Text, List<Tumble>)> {
  shown.herd.mice.map(mouse => (mouse.name, mouse.trail))
}

fn saved_or_new(kept: Saved) -> Contest { kept.contest() else new_contest() }
fn new_contest() -> Contest { Contest.begin(Glacier(u32(Random.below(u32.max_value())))) }

fn save() {
  @saved.set(Saved { glacier: @contest.glacier, tasks: @contest.tasks })
}

// Another tab is tending the herd, so this one stops and follows it.
fn take_over_saved_game() { replace_contest(@saved.value.contest() else return) }

fn replace_contest(next: Contest) {
  @contest = next
  @forecast = Forecast(next.glacier)
  @first_found = next.glacier.herd.first_on_ice() else 0
  @is_playing = false
}

pub fn play() {
  @is_playing = @season == :summer
  @is_newcomer = false
}

pub fn pause() {
  if @is_playing { save() }
  @is_playing = false
}

pub fn play_or_pause() {
  if @is_playing { pause() } else { play() }
}

pub fn toggle_hurry() { @is_hurried = not @is_hurried }

pub fn begin_next_summer() {
  @contest.thaw()
  save()
  play()
}

pub action ask_for_new_herd() {
  skip if running

  pause()
  is_sure = await dialog.confirm(
    "Leave this herd?",
    detail: "Its map and its notebook will be gone for good.",
    accept: "Leave them",
    decline: "Stay",
    is_destructive: true,
  )
  if is_sure { leave_herd() }
}

fn leave_herd() {
  replace_contest(new_contest())
  save()
}

pub fn tend(tool: Tool, point: Point) {
  @contest.tend(tool, point)
  @forecast = Forecast(@glacier)
  save()
}

// The forecast still holds, since a name changes nothing on the ice.
pub fn name_next_piece(id: Size, typed: Str) {
  @contest.name_next_piece(id, typed)
  save()
}

task keep_best {
  run while @season == :over

  total = @contest.ribbons()
  @best.change(it => it.ribbons = max(it.ribbons, total))
}

task pass_time {
  run while @is_playing

  window.on_pagehide(_ => pause())
  var last_frame = await Window.next_frame()
  loop {
    now = await Window.next_frame()
    speed = if @is_hurried { hurried_speed } else { 1.0 }
    @hour_fraction += min(now - last_frame, longest_frame) * speed / milliseconds_per_hour
    last_frame = now
    while @is_playing and @hour_fraction >= 1.0 {
      @hour_fraction -= 1.0
      pass_hour()
    }
  }
}

fn pass_hour() {
  @contest.pass_hour()
  @forecast.pass_hour()
  for entry in journal.entries(@glacier.herd, @contest.tasks) {
    if entry.hour == @glacier.hour - 1 { toasts.show(entry.text) }
  }

  // Splits and losses come with a tumble. The hours between would only play out the same way again.
  has_tumbled = @glacier.herd.mice.any(mouse => mouse.trail.last()?.hour == @glacier.hour - 1)
  has_won = @contest.tasks.any(task => task.ribbon == @glacier.hour - 1)
  if @season != :summer {
    pause()
  } else if has_tumbled or has_won or @glacier.hour % hours_per_day == 0 {
    save()
  }
}
