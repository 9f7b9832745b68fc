// The rules, written from the spec with lists and flood fills. It calls none of the package's code.
import liberties { Color, Refusal, SelfCapture, Worth }

pub type Cells = List<Color?>

pub data Model {
  neighbors: List<List<Int>>,
  self_capture: SelfCapture,
  cells: Cells,
  earlier: List<Cells> = [],
}

pub fn other(color: Color) -> Color {
  if color is :black { :white } else { :black }
}

pub fn Model.new(size: Size, edges: [(Int, Int)], self_capture: SelfCapture) -> Model {
  var neighbors = List.filled(size, List<Int>())
  for (a, b) in edges {
    neighbors[a].push_unique(b)
    neighbors[b].push_unique(a)
  }

  empty: Color? = none
  Model { neighbors, self_capture, cells: List.filled(size, empty) }
}

pub fn Model.points_with(self, cell: Color?) -> List<Int> {
  List.filled_by(@cells.size, point => point).filter(point => @cells[point] == cell)
}

fn Model.connected(self, start: Int, is_inside: fn(Int) -> Bool) -> List<Int> {
  var points: List<Int> = [start], todo: List<Int> = [start]
  while todo.pop() is some(point) {
    for next in @neighbors[point] {
      if is_inside(next) and not points.has(next) {
        points.push(next)
        todo.push(next)
      }
    }
  }

  points.sorted()
}

// Splits the points that pass a test into connected regions.
fn Model.regions(self, is_inside: fn(Int) -> Bool) -> List<List<Int>> {
  var regions = List<List<Int>>()
  for point in 0..@cells.size {
    if is_inside(point) and not regions.any(region => region.has(point)) {
      regions.push(@connected(point, is_inside))
    }
  }

  regions
}

pub fn Model.group(self, start: Int) -> List<Int> {
  @connected(start, point => @cells[point] == @cells[start])
}

pub fn Model.liberties(self, start: Int) -> List<Int> {
  around = @group(start).flat_map(stone => @neighbors[stone])
  Set.of(around.filter(point => @cells[point] is none)).keys().sorted()
}

fn Model.remove_if_surrounded(edit self, start: Int) -> List<Int> {
  if not @liberties(start).is_empty() { return [] }
  stones = @group(start)
  for stone in stones { @cells[stone] = none }
  stones
}

pub type Played = removed(List<Int>) | refused(Refusal)

pub fn Model.play(edit self, color: Color, point: Int) -> Played {
  if not (0 <= point < @cells.size) { return :refused(:off_board) }
  if @cells[point] is not none { return :refused(:occupied) }

  @earlier.push(@cells)
  @cells[point] = color
  var captured = List<Int>()
  for next in copy @neighbors[point] {
    if @cells[next] == other(color) { captured += @remove_if_surrounded(next) }
  }

  own = @remove_if_surrounded(point)
  is_forbidden = not own.is_empty() and @self_capture is :forbidden
  if is_forbidden or @earlier.has(@cells) {
    @undo()
    return :refused(if is_forbidden { :self_capture } else { :repetition })
  }

  :removed((captured + own).sorted())
}

pub fn Model.undo(edit self) {
  if @earlier.pop() is some(cells) { @cells = cells }
}

// Tries every series of the opponent's moves, and returns the owner's stones that outlast them all.
// It knows nothing of Benson's algorithm, and it lets the opponent repeat earlier positions.
pub fn Model.uncapturable(self, owner: Color) -> List<Int> {
  var survivors = @points_with(owner), seen = Set.of([@cells]), todo: List<Cells> = [@cells]
  var model = Model { ..self, earlier: [] }
  while todo.pop() is some(cells) and not survivors.is_empty() {
    survivors.retain(stone => cells[stone] == owner)
    model.cells = cells
    for point in model.points_with(none) {
      if model.play(other(owner), point) is :refused(_) { continue }
      if seen.add(model.cells) { todo.push(model.cells) }
      model.undo()
    }
  }

  survivors
}

// Plays the move and returns true, if it's one that the attacker may make in a chase.
pub fn Model.play_if_forcing(edit self, prey: Int, attacker: Color, point: Int) -> Bool {
  if not @liberties(prey).has(point) or @play(attacker, point) is :refused(_) { return false }
  if @cells[prey] is none or @liberties(prey).size == 1 { return true }
  @undo()
  false
}

// Reads a chase by giving the defender every move on the board, and a pass, on every turn.
pub fn Model.is_caught(edit self, prey: Int, mover: Color) -> Bool {
  defender = @cells[prey] else return true
  is_attacking = mover != defender
  for point in @points_with(none) {
    was_played = if is_attacking {
      @play_if_forcing(prey, mover, point)
    } else {
      @play(mover, point) is :removed(_)
    }

    if not was_played { continue }
    is_caught = @is_caught(prey, other(mover))
    @undo()
    if is_caught == is_attacking { return is_caught }
  }

  not is_attacking and @is_caught(prey, other(mover))
}

// Returns the owner's territory, given its certified stones.
pub fn Model.territory(self, owner: Color, certified: [Int]) -> List<Int> {
  var territory = List<Int>()
  for area in @regions(point => not certified.has(point)) {
    away = area.filter(point => not @neighbors[point].any(next => certified.has(next)))
    inner = away.filter(point => @self_capture is :allowed or @cells[point] != other(owner))
    if away.size < area.size and inner.size <= 1 { territory += area }
  }

  territory.sorted()
}

// Returns the empty points whose stretch touches this color's stones, and none of the other's.
pub fn Model.surrounded_by(self, color: Color) -> List<Int> {
  var points = List<Int>()
  for stretch in @regions(point => @cells[point] is none) {
    around = stretch.flat_map(point => @neighbors[point]).map(point => @cells[point])
    if around.has(color) and not around.has(other(color)) { points += stretch }
  }

  points
}

pub fn worth_of(worths: [(Int, Worth)], point: Int) -> Int {
  for (listed, worth) in worths {
    if listed == point { return worth }
  }

  1
}
