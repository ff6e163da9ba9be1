// The proof that choosing names changes nothing but names. Start reading here.
//
// Two games are twins if they differ only in their names and choices. The four `keeps_twins`
// functions below show that twins are still twins after one of them chooses a name, and after both
// use a tool, pass an hour or thaw. Each file in this folder rests on the next:
//
// - contest.stet shows that twins are given the same tasks, and win the same ribbons.
// - glacier.stet shows that an hour and a thaw keep their glaciers twins.
// - herd.stet follows the two herds through their turns and then their splits, a mouse at a time.
// - mouse.stet shows that one mouse's turn doesn't depend on its names.
//
// There are four because each is a part of the module that it's about, whose private code it needs.
part of contest

// They're the same game, with the same tasks and ribbons, but for names and choices.
spec fn are_twins(a: Contest, b: Contest) -> Bool {
  glacier.are_twins(a.glacier, b.glacier) and a.tasks == b.tasks
}

// Nothing calls these. Between them they cover all that can happen to a game, so two games that
// differ only in their names never come to differ in anything else.
pub fn naming_keeps_twins(edit a: Contest, b: Contest, id: Size, typed: Str) -> ProofOnly<Bool> {
  proved require are_twins(a, b)
  claim result

  a.name_next_piece(id, typed) catch _ {}
  proof_only(are_twins(a, b))
}

pub fn a_tool_keeps_twins(
  edit a: Contest,
  edit b: Contest,
  tool: Tool,
  point: Point,
) -> ProofOnly<Bool> {
  proved require are_twins(a, b)
  claim result

  a.tend(tool, point) catch _ {}
  b.tend(tool, point) catch _ {}
  proof_only(are_twins(a, b))
}

pub fn an_hour_keeps_twins(edit a: Contest, edit b: Contest) -> ProofOnly<Bool> {
  proved require are_twins(a, b)
  claim result

  a.pass_hour()
  b.pass_hour()
  proof glacier.an_hour_keeps_twins(old a.glacier, old b.glacier)
  prove every i, task in old a.tasks { a.tasks[i] == b.tasks[i] } by {
    if old a.glacier.season() == :summer {
      judging_ignores_names(
        task,
        a.tasks[i],
        b.tasks[i],
        old a.glacier,
        old b.glacier,
        a.glacier.herd,
        b.glacier.herd,
      )
    }
  }

  proof_only(are_twins(a, b))
}

pub fn a_thaw_keeps_twins(edit a: Contest, edit b: Contest) -> ProofOnly<Bool> {
  proved require are_twins(a, b)
  claim result

  a.thaw()
  b.thaw()
  proof glacier.a_thaw_keeps_twins(old a.glacier, old b.glacier)
  prove if old a.glacier.season() == :winter {
    a.tasks[old a.tasks.size..] == b.tasks[old b.tasks.size..]
  } by {
    giving_ignores_names(
      a.tasks[old a.tasks.size..],
      b.tasks[old b.tasks.size..],
      a.glacier.herd,
      b.glacier.herd,
      a.glacier.summer,
    )
  }

  proof_only(are_twins(a, b))
}

proof fn judging_ignores_names(
  was: Task,
  one: Task,
  other: Task,
  a: Glacier,
  b: Glacier,
  a_then: herd.Herd,
  b_then: herd.Herd,
) {
  require glacier.are_twins(a, b) and herd.are_same_but_for_names(a_then, b_then)
  require was.mouse < a.herd.mice.size and was.mouse < a_then.mice.size
  require was_judged(was, one, a, a_then) and was_judged(was, other, b, b_then)
  claim one == other
}

proof fn giving_ignores_names(one: [Task], other: [Task], a: herd.Herd, b: herd.Herd, summer: Int) {
  require herd.are_same_but_for_names(a, b)
  require are_fairly_given(one, a, summer) and are_fairly_given(other, b, summer)
  claim one == other

  prove every turn in 0..=min(one.size, other.size) { one[..turn] == other[..turn] }
}
