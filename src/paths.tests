// Follows every path through a script at once, keeping each path's promises apart. That's too slow
// for the compiler, but it shows exactly where paths disagree.
import ./model { Promise, level_left_by }
import ./samples { Body, Exit, Piece }

// The promises that each path has outstanding.
type Paths = Set<List<Promise>>

data ExitSite { level: Int, paths: Paths }

pub type Survey {
  exits: Map<Int, ExitSite> = Map(),
  // Whether some path has had something to hand over, for each `hand`.
  hands: Map<Int, Bool> = Map(),
  // The paths that have left a loop's body, and are on their way to its question or its end.
  jumps: Map<Exit, Paths> = Map(),
  pub readonly sets_up_twice: Bool = false,
  // The names of each setup and of one that came while it was owed.
  pub readonly orders: Set<(Text, Text)> = Set(),
}

pub fn survey(script: Body) -> Survey {
  var survey = Survey {}
  _ = survey.body(script, 0, Set.of([List<Promise>()]))
  survey
}

pub fn Survey.has_empty_hand(self) -> Bool { @hands.any((_, is_used) => not is_used) }

// Returns the name and cleanup of each promise that's due on only some of the paths to an exit.
pub fn Survey.disputed(self) -> Set<(Text, Text)> {
  var disputed = Set<(Text, Text)>()
  for _, site in @exits {
    due = site.paths.map(promises => {
      promises.filter(each => each.holder >= site.level).map(each => (each.name, each.cleanup))
    })

    for promise in due.flat_map(promises => promises) {
      if not due.all(promises => promises.has(promise)) { disputed.add(promise) }
    }
  }

  disputed
}

fn Survey.body(edit self, body: Body, level: Int, take paths: Paths) -> Paths {
  for piece in body.pieces { paths = @piece(piece, level, paths) }
  @leave(body.id, level, paths)
}

fn Survey.leave(edit self, id: Int, level: Int, paths: Paths) -> Paths {
  @exits.get_or_insert(id, ExitSite { level, paths: Set() }).paths.add_all(paths)
  Set.of(paths.map(promises => promises.filter(promise => promise.holder < level)))
}

fn Survey.piece(edit self, piece: Piece, level: Int, paths: Paths) -> Paths {
  match piece {
    :work(_, _) => paths
    :setup(_, name, _, cleanup) => {
      for promise in paths.keys().flat_map(promises => promises) {
        if promise.name == name { @sets_up_twice = true }
        @orders.add((promise.name, name))
      }

      // Keeping only the newer of two promises with one name lets a loop settle.
      new = Promise { name, cleanup, holder: level }
      Set.of(paths.map(promises => promises.filter(each => each.name != name) + [new]))
    }
    :hand(id, name, to) => {
      edit is_used = @hands.get_or_insert(id, false)
      if paths.any(promises => promises.any(each => each.name == name)) { is_used = true }
      Set.of(paths.map(promises => {
        promises.map(each => if each.name == name { Promise { ..each, holder: to } } else { each })
      }))
    }
    :block(body) => @body(body, level + 1, paths)
    :choice(branches, otherwise) => {
      var after = if otherwise is some(body) { @body(body, level + 1, paths) } else { paths }
      for branch in branches { after.add_all(@body(branch.body, level + 1, paths)) }
      after
    }
    :repeat(branch) => {
      var asking = paths
      loop {
        count = asking.size
        asking.add_all(@body(branch.body, level + 1, asking))
        asking.add_all(@jumps.swap_remove(:continue_in(level + 1)) else Set())
        if asking.size == count { break }
      }

      asking.union(@jumps.swap_remove(:break_from(level + 1)) else Set())
    }
    :exit(id, exit, _) => {
      left = @leave(id, level_left_by(exit), paths)
      @jumps.get_or_insert(exit, Set()).add_all(left)
      Set()
    }
  }
}
