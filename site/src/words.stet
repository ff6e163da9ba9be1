// How the page puts the glacier's facts into words.
import ./rules/calendar { day_of, hours_per_day, summer_count, summer_of }
import ./rules/compass { Side }
import ./rules/forecast { Outlook }
import ./rules/glacier { Glacier }
import ./rules/herd { Herd }
import ./rules/ice { Refusal, Tool }
import ./rules/moss { grams }
import ./rules/mouse { Mouse }
import ./rules/names
import ./rules/tasks { Goal, Task, days_to_sit }
import ./rules/weather { Sky, Weather }

pub fn date(hour: Int) -> Text { "Summer {summer_of(hour)}, day {day_of(hour)}" }

// How long it is until the end of the hour in which something will happen.
pub fn time_until(hour: Int, now: Int) -> Text {
  hours = hour + 1 - now
  if hours < hours_per_day { return hours.with_noun("hour", "hours") }
  ((hours + hours_per_day / 2) / hours_per_day).with_noun("day", "days")
}

expect [5, 27, 28, 39, 40].map(hour => time_until(hour, 5))
  == ["1 hour", "23 hours", "1 day", "1 day", "2 days"]

table sky_word(sky: Sky) -> Str {
  :clear   => "Clear"
  :cloudy  => "Cloudy"
  :drizzle => "Drizzle"
}

pub fn weather_report(now: Weather) -> Text {
  "{sky_word(now.sky)}, with a warm {now.wind.name} wind"
}

pub fn tool_hint(tool: Tool?) -> Str {
  match tool {
    some(:dust) =>
      "Dark dust melts the ice. Click beside a mouse to sprinkle some, and tip it that way, sooner."
    some(:shade) => "Shaded ice melts slowly, so a shade props up that side of a mouse. But shaded moss can't grow."
    some(:water) =>
      "Drag sideways to bend the stream. Mice topple toward the water, and grow faster beside it."
    none => "Click a mouse to see it up close, without touching the ice."
  }
}

pub const glacier_keys = "The arrow keys move a ring over the ice, and Enter uses your tool there."

pub table refusal(reason: Refusal) -> Str {
  :on_snow    => "That's off the bare ice."
  :over_crack => "That would drop straight into the crack."
  :no_dust    => "Your pouch is empty. You gather three pinches of dust a day."
  :no_shade   => "All three shades are out. Click one to lift it."
}

pub fn name_refusal(reason: names.Refusal) -> Text {
  match reason {
    :invisible => "A name can't have an invisible character, other than a space."
    :too_many_accents => "A letter can't have more than {names.most_accents} accents."
    :too_long => "A name can't have more than {names.most_characters} characters."
    :taken => "A mouse in your notebook already has that name."
    :promised => "That name is waiting for another mouse's piece."
  }
}

pub fn centimeters(millimeters: F64) -> Int { (millimeters / 10.0).round().to_int_clamped() }

pub fn list(names: [Text]) -> Text {
  last = names.last() else return ""
  if names.size == 1 { last } else { "{names[..names.size - 1].join(", ")} and {last}" }
}

expect list(["Pip", "Tuft", "Burr"]) == "Pip, Tuft and Burr"

pub fn family(herd: Herd, id: Int) -> Text {
  origin = if herd.parent_of(id) is some(parent) {
    "Split from {herd.mice[parent].name}"
  } else {
    "A founder"
  }

  children = herd.children_of(id).map(child => herd.mice[child].name)
  if children.is_empty() { origin } else { "{origin}, parent of {list(children)}" }
}

pub fn prospect(mouse: Mouse, outlook: Outlook, now: Int) -> Text {
  if mouse.is_lost and mouse.trail.last() is some(fall) {
    return "Fell into a crack. {date(fall.hour)}."
  }

  next = outlook.tumbles.first() else return "No tumble in sight."
  "Will topple {next.side.name} in {time_until(next.hour, now)}."
}

pub fn rounding_advice(best: Side?) -> Text {
  side = best else return "No advice: a tumble any way would end in a crack."
  "To round it off, tip it {side.name}."
}

pub fn target(task: Task, herd: Herd) -> Text {
  match task.goal {
    :round_off(percent) => "Round off to {percent}%"
    :fatten(from) => "Fatten to {grams(from + task.target() - task.weight_shed(herd))} g"
    :sit_still(_) => "Sit still for {days_to_sit(task.summer)} days"
  }
}

// Grams are rounded down here, so that a task never looks met before it is.
pub fn progress(task: Task, glacier: Glacier) -> Text {
  (done, needed) = (task.progress(glacier.herd), task.target())
  figures = match task.goal {
    :round_off(_) => "{done} of {needed}%"
    :fatten(_) => "{done / 1000} of {needed / 1000} g"
    :sit_still(_) => "{done} of {needed} hours"
  }

  match task.standing(glacier) {
    :open => figures
    :met => "Won a ribbon"
    :mouse_lost => "Failed, lost in a crack"
    :out_of_time => "Failed, at {figures}"
  }
}

pub fn help(task: Task, herd: Herd) -> Str {
  match task.goal {
    :round_off(percent) if task.progress(herd) >= percent => "Dust to keep it so until winter"
    :round_off(_) => "Dust the advised side"
    :fatten(_) => "Water beside it"
    :sit_still(_) => "Shade beside it"
  }
}

pub table feat(goal: Goal) -> Str {
  :round_off(_) => "rounding off"
  :fatten(_)    => "fattening"
  :sit_still(_) => "sitting still"
}

pub table title(ribbons: Int) -> Str {
  0..=4   => "Ice Wanderer"
  5..=9   => "Moss Minder"
  10..=14 => "Herd Warden"
  else    => "Keeper of the Glacier"
}

expect [4, 5, 9].map(ribbons => title(ribbons)) == ["Ice Wanderer", "Moss Minder", "Moss Minder"]

expect [10, 14, 15].map(ribbons => title(ribbons))
  == ["Herd Warden", "Herd Warden", "Keeper of the Glacier"]

// Only a game that was saved before there were tasks has a summer without any.
pub fn no_tasks(glacier: Glacier) -> Str {
  if glacier.summer == summer_count or glacier.season() == :over {
    "Tasks begin with your next herd."
  } else {
    "Tasks begin next summer."
  }
}
