// Long sessions of steps for model.tests, each drawn to reach what the others seldom do.
import random { Rng }
import ./office { Area, Edit, Name, Step }
import ./plain_grid { Axis, Level, Planner }

// Each choice has a weight, and is drawn in proportion to it.
fn choose(edit rng: Rng, choices: [(F64, Step)]) -> Step {
  chosen = rng.weighted(choices.map(choice => choice.0)) else panic("the weights are positive")
  choices[chosen].1
}

fn any_of<T: Copy>(edit rng: Rng, items: [T]) -> T { items[rng.below(items.size)] }

// Ann types a number in each of the first grid's cells.
fn fill_grid(edit rng: Rng) -> List<(Planner, Step)> {
  List.filled_by(8, index => (Planner.ann, Step.edit_cell(index, rng.below(20))))
}

// Generated lists are short, and it takes many steps for locks and unseen edits to pile up.
pub fn long_session(seed: u64, size: Size) -> List<(Planner, Step)> {
  var rng = random.new(seed)
  List.filled_by(size, _ => {
    cell = rng.below(27)
    area = Area { level: any_of(edit rng, Level.all), cell }
    people = if rng.chance(0.3) { 0 } else { rng.below(41) }
    (axis, name) = (any_of(edit rng, Axis.all), any_of(edit rng, Name.all))
    planner = any_of(edit rng, Planner.all)
    choices = [
      (6.0, Step.edit_cell(cell, people / 2)),
      (3.0, :lock(cell)),
      (6.0, :unlock(cell)),
      (3.0, :look(area)),
      (6.0, :edit_total(area, people)),
      (3.0, :edit_total_and_look(area, people)),
      (1.0, :retype_total(area)),
      (0.5, :add_name(axis, name)),
      (3.0, :remove_name(axis, name)),
      (0.5, :crash),
    ]

    (planner, choose(edit rng, choices))
  })
}

// A session on a full grid, mostly by finance, in which totals are locked and unlocked.
pub fn agreeing_session(seed: u64, size: Size) -> List<(Planner, Step)> {
  var rng = random.new(seed)
  filling = fill_grid(edit rng)
  filling + List.filled_by(size, _ => {
    (cell, other) = (rng.below(27), rng.below(27))
    area = Area { level: any_of(edit rng, Level.all), cell }
    people = rng.below(41)
    choices = [
      (1.0, Step.edit_cell(cell, people)),
      (1.0, :edit_cells(Edit { cell, people }, [Edit { cell: other, people: 0 }])),
      (3.0, :move_half(cell, other)),
      (1.0, :lock(cell)),
      (4.0, :unlock(cell)),
      (5.0, :look(Area { level: :grand, cell })),
      (2.0, :edit_total_and_look(area, people)),
      (12.0, :nudge_total(area, rng.below(11) - 5)),
      (0.5, :lock_total(area, people)),
      (2.0, :agree_total(area)),
      (0.5, :agree_total(Area { level: :grand, cell })),
      (8.0, :unlock_total(area)),
      (0.2, :add_name(:location, :spare)),
      (1.0, :remove_name(:location, :spare)),
      (0.3, :crash),
    ]

    step = choose(edit rng, choices)
    (any_of(edit rng, [Planner.fay, :fay, :fay, :root, :ann]), step)
  })
}

// A session on a full grid, in which quarters are copied, and emptied and removed to make room.
pub fn copying_session(seed: u64, size: Size) -> List<(Planner, Step)> {
  var rng = random.new(seed)
  filling = fill_grid(edit rng)
  over_quarters = Level.all.filter(level => not level.axes.has(:quarter))
  filling + List.filled_by(size, i => {
    // Staying on one quarter for a while lets it be emptied, removed and copied again.
    (cell, from, quarter) =
      (rng.below(27), any_of(edit rng, Name.all), Name.all[i / 12 % Name.all.size])
    area = Area { level: any_of(edit rng, Level.all), cell }
    all_quarters = Area { level: any_of(edit rng, over_quarters), cell }
    (axis, name) = (any_of(edit rng, Axis.all), any_of(edit rng, Name.all))
    choices = [
      (3.0, Step.copy_quarter(from, [(:quarter, quarter)])),
      (3.0, :copy_quarter(from, [(:quarter, quarter), (axis, name)])),
      (0.5, :copy_quarter(from, [(axis, name)])),
      (3.0, :edit_cell(cell, rng.below(20))),
      (0.2, :lock(cell)),
      (2.0, :unlock(cell)),
      (4.0, :look(Area { level: :grand, cell })),
      (1.0, :nudge_total(area, rng.below(11) - 5)),
      (3.0, :empty_quarter(quarter)),
      (4.0, :remove_name(:quarter, quarter)),
      (1.0, :remove_name(axis, :spare)),
      (0.3, :add_name(:quarter, quarter)),
      (0.2, :agree_total(area)),
      (0.8, :agree_total(all_quarters)),
      (2.0, :unlock_total(area)),
      (5.0, :unlock_total(all_quarters)),
      (0.3, :crash),
    ]

    step = choose(edit rng, choices)
    (if rng.chance(0.1) { Planner.ann } else { Planner.fay }, step)
  })
}

// A session in which planners edit from screens that go stale in every way that a number can
// change. The numbers are small, so that a cell often comes back to the one that was seen.
pub fn stale_session(seed: u64, size: Size) -> List<(Planner, Step)> {
  var rng = random.new(seed)
  List.filled_by(size, _ => {
    edits = List.filled_by(2 + rng.below(2), _ => Edit {
      cell: rng.below(27),
      people: rng.below(3),
      sends_was: rng.chance(0.8),
    })

    Edit { cell, people, .. } = edits[0]
    area = Area { level: any_of(edit rng, Level.all), cell }
    choices = [
      (5.0, Step.edit_seen_cell(cell, people)),
      (5.0, :edit_cells(edits[0], edits[1..])),
      (2.0, :look(Area { level: :grand, cell })),
      (2.0, :nudge_total(area, rng.below(11) - 5)),
      (1.0, :lock(cell)),
      (3.0, :unlock(cell)),
      (1.0, :agree_total(area)),
      (4.0, :unlock_total(area)),
      (1.0, :copy_quarter(:first, [(:quarter, :spare)])),
      (1.0, :empty_quarter(:spare)),
      (1.0, :remove_name(:quarter, :spare)),
    ]

    step = choose(edit rng, choices)
    (any_of(edit rng, Planner.all), step)
  })
}
