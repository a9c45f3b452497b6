// Follows every path through a script at once, keeping each path's promises apart. That's too slow
// for the compiler, but it shows exactly where paths disagree.
import ./model { Promise, level_left_by }
import ./samples { Body, Exit, Piece }
import ./script { Duty }

// The id of the last command that a path sent, apart from cleanups, and how that went. For a
// question, a success is a yes and a refusal is a no.
pub type Origin = start | success(Int) | refusal(Int) | failure(Int)

// One path, with the promises that it has outstanding.
pub data Trail { promises: List<Promise>, origin: Origin }

pub type Paths = Set<Trail>

pub data ExitSite { level: Int, paths: Paths }

// Returns each path's holder of a duty, or none where it isn't owed.
pub fn ExitSite.holders(self, duty: Duty) -> List<Int?> {
  @paths.map(path => {
    path.promises.first_where(
      each => each.name == duty.name and each.cleanup == duty.cleanup
    )?.holder
  })
}

// What following the paths has found, and where it has got to.
pub type Walk {
  pub readonly exits: Map<Int, ExitSite> = Map(),
  // Whether some path has had something to hand over, for each `hand`.
  hands: Map<Int, Bool> = Map(),
  // The paths that have taken an exit, and are on their way to where it leads.
  jumps: Map<Exit, Paths> = Map(),
  on_failure: Exit = :abort,
  // For each setup's id, those of the setups of its name that some path leaves waiting there.
  pub readonly waiting: Map<Int, Set<Int>> = Map(),
  // The names of each setup and of one that came while it was owed.
  pub readonly orders: Set<(Text, Text)> = Set(),
}

pub fn walk(script: Body) -> Walk {
  var walk = Walk {}
  _ = walk.body(script, 0, Set.of([Trail { promises: [], origin: :start }]))
  walk
}

pub fn Walk.sets_up_twice(self) -> Bool { @waiting.any((_, earlier) => not earlier.is_empty()) }

pub fn Walk.has_empty_hand(self) -> Bool { @hands.any((_, is_used) => not is_used) }

// Returns the name and cleanup of each promise that's due on only some of the paths to an exit.
pub fn Walk.disputed(self) -> Set<(Text, Text)> {
  var disputed = Set<(Text, Text)>()
  for _, site in @exits {
    due = site.paths.map(path => {
      path.promises.filter(each => each.holder >= site.level).map(each => (each.name, each.cleanup))
    })

    for promise in due.flat_map(promises => promises) {
      if not due.all(promises => promises.has(promise)) { disputed.add(promise) }
    }
  }

  disputed
}

fn Walk.body(edit self, body: Body, level: Int, take paths: Paths) -> Paths {
  for piece in body.pieces { paths = @piece(piece, level, paths) }
  @leave(body.id, level, paths)
}

fn Walk.leave(edit self, id: Int, level: Int, paths: Paths) -> Paths {
  @exits.get_or_insert(id, ExitSite { level, paths: Set() }).paths.add_all(paths)
  changed(paths, promises => promises.filter(promise => promise.holder < level))
}

// Returns the paths on which a command succeeds. Its failure is an exit.
fn Walk.send(edit self, id: Int, paths: Paths) -> Paths {
  @take_exit(id, @on_failure, since(paths, :failure(id)))
  since(paths, :success(id))
}

fn Walk.take_exit(edit self, id: Int, exit: Exit, paths: Paths) {
  left = @leave(id, level_left_by(exit), paths)
  @jumps.get_or_insert(exit, Set()).add_all(left)
}

fn since(paths: Paths, origin: Origin) -> Paths {
  Set.of(paths.map(path => Trail { ..path, origin }))
}

fn changed(paths: Paths, change: fn([Promise]) -> List<Promise>) -> Paths {
  Set.of(paths.map(path => Trail { promises: change(path.promises), origin: path.origin }))
}

fn Walk.piece(edit self, piece: Piece, level: Int, paths: Paths) -> Paths {
  match piece {
    :work(id, _) => @send(id, paths)
    :setup(id, name, _, cleanup) => {
      edit waiting = @waiting.get_or_insert(id, Set())
      for promise in paths.keys().flat_map(path => path.promises) {
        if promise.name == name { waiting.add(promise.setup_id) }
        @orders.add((promise.name, name))
      }

      // Keeping only the newer of two promises with one name lets a loop settle.
      new = Promise { setup_id: id, name, cleanup, holder: level }
      changed(@send(id, paths), promises => promises.filter(each => each.name != name) + [new])
    }
    :hand(id, name, to) => {
      edit is_used = @hands.get_or_insert(id, false)
      if paths.any(path => path.promises.any(each => each.name == name)) { is_used = true }
      changed(paths, promises => {
        promises.map(each => if each.name == name { Promise { ..each, holder: to } } else { each })
      })
    }
    :block(body) => @body(body, level + 1, paths)
    :choice(branches, otherwise) => {
      var after = Paths(), asking = paths
      for branch in branches {
        after.add_all(@body(branch.body, level + 1, @send(branch.id, asking)))
        asking = since(asking, :refusal(branch.id))
      }

      after.union(if otherwise is some(body) { @body(body, level + 1, asking) } else { asking })
    }
    :repeat(branch) => {
      var asking = paths
      loop {
        count = asking.size
        asking.add_all(@body(branch.body, level + 1, @send(branch.id, asking)))
        asking.add_all(@jumps.swap_remove(:continue_in(level + 1)) else Set())
        if asking.size == count { break }
      }

      since(asking, :refusal(branch.id))
        .union(@jumps.swap_remove(:break_from(level + 1)) else Set())
    }
    :attempt(_, body, recover) => {
      var starting = paths
      loop {
        outer = replace(edit @on_failure, :recover_from(level + 1))
        ended = @body(body, level + 1, starting)
        @on_failure = outer
        caught = @jumps.swap_remove(:recover_from(level + 1)) else Set()
        recovered = @body(recover, level + 1, caught)

        count = starting.size
        starting.add_all(@jumps.swap_remove(:retry_from(level + 1)) else Set())
        if starting.size == count { return ended.union(recovered) }
      }
    }
    :retry(id, _, exit_id, recover_level) => {
      @take_exit(exit_id, :retry_from(recover_level), @send(id, paths))
      since(paths, :refusal(id))
    }
    :exit(id, exit, _) => {
      @take_exit(id, if exit == :abort { @on_failure } else { exit }, paths)
      Set()
    }
  }
}
