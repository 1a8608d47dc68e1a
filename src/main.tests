// The tests of whole commands are in end_to_end/, with a file for each subject.
import server/scenarios
import ./end_to_end/samples { couples }

// Runs a test's commands on a simulated machine that has the real main. It starts with `people` in
// family.txt, and any `record` in old/record.txt.
pub fn with_tool(people: Str = couples, record: Str? = none, scene: fn()) {
  var files: List<(Str, [u8])> = [("family.txt", people.bytes)]
  if record is some(text) { files.push(("old/record.txt", text.bytes)) }
  scenarios.run(main, autostart: false, files: files, scene)
}

test "a random number is one choice among all of them" {
  Random.below.answer_next(0)
  expect choose_number(none, 44) == 1
  Random.below.answer_next(43)
  expect choose_number(none, 44) == 44
  expect Random.below.calls.map(call => call.args.n) == [44, 44]
}

test "a redraw is one choice among all the draws that keep the most" {
  old_gifts: List<OldGift> = [:to_member(1), :to_member(2), :to_member(0), :to_leaver]
  for at, draw in [[1, 2, 3, 0], [1, 3, 0, 2], [3, 2, 0, 1]] {
    Random.below.answer_next(at)
    expect choose_redraw(Rules.of(4, []), old_gifts) == draw
  }

  expect Random.below.calls.map(call => call.args.n) == [3, 3, 3]
}

test "two who join draw each other, if nothing else changes" {
  Random.below.answer_next(0)
  old_gifts: List<OldGift> = [:to_member(1), :to_member(2), :to_member(0), :newcomer, :newcomer]
  expect choose_redraw(Rules.of(5, []), old_gifts) == [1, 2, 0, 4, 3]
  expect Random.below.calls.map(call => call.args.n) == [1]
}
