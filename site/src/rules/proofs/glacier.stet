// What each of a glacier's methods makes of it, as a value that a claim can speak of. The claims
// that tasks change nothing use these, and so does the proof that names change nothing.
part of glacier

// These two aren't spec functions, since a lemma has to be able to require that they return.
pub fn after_an_hour(before: Glacier) -> Glacier {
  var glacier = before
  glacier.pass_hour()
  glacier
}

pub fn after_the_thaw(before: Glacier) -> Glacier {
  var glacier = before
  glacier.thaw()
  glacier
}

pub spec fn after_tending(before: Glacier, tool: Tool, point: Point) -> Glacier {
  var glacier = before
  glacier.tend(tool, point) catch _ {}
  glacier
}

pub spec fn after_naming(before: Glacier, id: Size, typed: Str) -> Glacier {
  var glacier = before
  glacier.name_next_piece(id, typed) catch _ {}
  glacier
}
