import ./graph { Builder }
import ./script { Command }

const work = Box.of(Command { text: "WORK", line: 2 })
const more = Box.of(Command { text: "MORE", line: 1 })

test "a loop jumps back, failures come last, and what can't run is left out" {
  var graph = Builder.new()
  done = graph.add(:stop(:ok), none)
  failed = graph.add(:stop(:failed), none)
  cleanup = graph.add(:clean_up(0, failed), failed)
  _unused = graph.add(:clean_up(1, failed), failed)
  around = graph.add_jump()
  pass = graph.add(:run(work, cleanup), around)
  question = graph.add(:ask(more, done, failed), pass)
  graph.aim(around, question)

  expect lay_out(graph.finish(question))
    == [:ask(more, 3, 5), :run(work, 4), :jump(0), :stop(:ok), :clean_up(0, 5), :stop(:failed)]
}

test "a path that's added twice is laid out once" {
  var graph = Builder.new()
  failed = graph.add(:stop(:failed), none)
  first = graph.add(:clean_up(0, failed), failed)
  second = graph.add(:clean_up(0, failed), failed)
  question = graph.add(:ask(more, first, second), first)

  expect lay_out(graph.finish(question)) == [:ask(more, 1, 1), :clean_up(0, 2), :stop(:failed)]
}
