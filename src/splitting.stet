// Cuts a plan's tables into pieces, revision by revision. A piece whose ancestry didn't change is
// shared with the revision before, and every other piece gets a new id.
import ./lineage { Lineage, Piece, PieceId }
import ./plan { Plan, Step, Table, TableId, positions }
import ./tables { Key, Rows, select }

// What a revision brings: its new pieces of input, and the pieces that make up its forecast.
pub data Release { at: Duration, originals: Map<PieceId, Frozen<Rows>>, results: List<PieceId> }

pub data Project { lineage: Lineage, releases: List<Release> }

// One table's pieces in one revision, by their labels.
type Layout = Map<Key, PieceId>

data Parents { left: List<PieceId> = [], right: List<PieceId> = [] }

type Splitter {
  lineage: Lineage,
  originals: Map<PieceId, Frozen<Rows>> = Map(),
  revision: Size = 0,
}
  claim every piece in @lineage.pieces { piece.last_revision <= @revision }
  claim every id, _ in @originals {
    id < @lineage.pieces.size and @lineage.pieces[id].parents.is_empty()
  }

pub fn split(plan: Plan) -> Project {
  // Each revision has a forecast whose pieces belong to it. By the claim on Lineage, so do all of
  // their ancestors.
  claim result.releases.size == plan.revisions.size
  claim every number, release in result.releases {
    result.lineage.all_belong_to(release.results, number)
  }

  var splitter = Splitter { lineage: Lineage.new(plan.tables) }
  var layouts = List.filled(plan.tables.size, Layout()), releases = List<Release>()
  for number, revision in plan.revisions {
    invariant splitter.revision <= number and releases.size == number
    invariant every layout in layouts { is_from(number - 1, layout, splitter.lineage) }
    invariant every earlier, release in releases {
      splitter.lineage.all_belong_to(release.results, earlier)
    }

    splitter.revision = number
    first_new = splitter.lineage.pieces.size
    layouts = splitter.split_tables(plan, layouts)

    results = layouts[plan.tables.size - 1].values()
    originals = splitter.originals.filter((id, _) => id >= first_new)
    releases.push(Release { at: revision.at, originals, results })
  }

  Project { lineage: take splitter.lineage, releases }
}

spec fn is_from(revision: Int, layout: Layout, lineage: Lineage) -> Bool {
  every _, id in layout {
    id < lineage.pieces.size and lineage.pieces[id].belongs_to(revision)
  }
}

// Within one revision, pieces are only added or carried over.
spec fn Splitter.follows(self, before: Splitter) -> Bool {
  @revision == before.revision
    and @lineage.pieces.size >= before.lineage.pieces.size
    and every id, piece in before.lineage.pieces {
      @lineage.pieces[id].first_revision == piece.first_revision
        and @lineage.pieces[id].last_revision >= piece.last_revision
    }
}

// Returns each table's layout. They start empty, so that a step can't read a piece that's left over
// from the previous revision.
fn Splitter.split_tables(edit self, plan: Plan, previous: [Layout]) -> List<Layout> {
  proved require every layout in previous { is_from(@revision - 1, layout, @lineage) }
  claim every layout in result { is_from(@revision, layout, @lineage) }
  claim @follows(old self)

  changes = plan.revisions[@revision].changes
  var layouts = List<Layout>()
  for id, table in plan.tables {
    layouts.push(match table.step {
      none => @split_input(id, table, previous[id], changes.get(id) else Rows())
      some(step) =>
        @split_step(id, step, previous[id], parents_by_label(plan, table, step, layouts))
    })
  }

  layouts
}

fn Splitter.split_input(
  edit self,
  id: TableId,
  table: Table,
  previous: Layout,
  changes: Rows,
) -> Layout {
  proved require is_from(@revision - 1, previous, @lineage)
  claim is_from(@revision, result, @lineage) and @follows(old self)

  label_columns = positions(table.columns, table.split_by)
  var pieces = Map<Key, Rows>()
  for label, piece in previous { pieces[label] = @originals[piece].value }
  for key, quantity in changes {
    pieces.get_or_insert(select(key, label_columns), Rows())[key] = quantity
  }

  var layout = Layout()
  for label, rows in pieces {
    invariant is_from(@revision, layout, @lineage) and @follows(old self)

    if previous.get(label) is some(same) and @originals[same].value == rows {
      @lineage.carry_over(same, @revision)
      layout[label] = same
    } else {
      piece = @lineage.add(Piece {
        table: id,
        label,
        first_revision: @revision,
        last_revision: @revision,
      })

      @originals[piece] = Frozen.of(rows)
      layout[label] = piece
    }
  }

  layout
}

fn Splitter.split_step(
  edit self,
  id: TableId,
  step: Step,
  previous: Layout,
  pieces: Map<Key, Parents>,
) -> Layout {
  proved require is_from(@revision - 1, previous, @lineage)
  proved require every _, operands in pieces {
    @lineage.all_belong_to(operands.left + operands.right, @revision)
  }

  claim is_from(@revision, result, @lineage) and @follows(old self)

  var layout = Layout()
  for label, operands in pieces {
    invariant is_from(@revision, layout, @lineage) and @follows(old self)

    parents = operands.left + operands.right
    if previous.get(label) is some(same) and @lineage.pieces[same].parents == parents {
      @lineage.carry_over(same, @revision)
      layout[label] = same
    } else {
      layout[label] = @lineage.add(Piece {
        table: id,
        label,
        parents,
        left_count: operands.left.size,
        seconds: step.seconds,
        first_revision: @revision,
        last_revision: @revision,
      })
    }
  }

  layout
}

spec fn is_laid_out(id: PieceId, layouts: [Layout]) -> Bool {
  any layout in layouts {
    any _, piece in layout { piece == id }
  }
}

spec fn has_parents_in(layouts: [Layout], pieces: Map<Key, Parents>) -> Bool {
  every _, parents in pieces {
    (every id in parents.left { is_laid_out(id, layouts) })
      and (every id in parents.right { is_laid_out(id, layouts) })
  }
}

// Works out which pieces a step's table has, and which pieces each one is derived from.
fn parents_by_label(plan: Plan, table: Table, step: Step, layouts: [Layout]) -> Map<Key, Parents> {
  claim has_parents_in(layouts, result)

  right_id = step.right else step.left
  left = plan.tables[step.left]
  right = plan.tables[right_id]
  var pieces = Map<Key, Parents>()

  if step.operation is :total(_) | :scale(_, _) | :add {
    // Each parent goes into just one piece.
    for label, id in layouts[step.left] {
      pieces.get_or_insert(narrow(label, left, table.split_by), Parents {}).left.push(id)
    }

    if step.right is none { return pieces }
    for label, id in layouts[right_id] {
      pieces.get_or_insert(narrow(label, right, table.split_by), Parents {}).right.push(id)
    }

    return pieces
  }

  // Each left piece meets the right pieces whose labels don't contradict its own.
  common = right.split_by.filter(name => left.split_by.has(name))
  extra = right.split_by.filter(name => not left.split_by.has(name))
  candidates = layouts[right_id].entry_list().group_by(entry => narrow(entry.key, right, common))
  for label, id in layouts[step.left] {
    invariant has_parents_in(layouts, pieces)

    matches = candidates.get(narrow(label, left, common)) else []
    prove every entry in matches { layouts[right_id].entry_list().has(entry) }
    prove every entry in matches { is_laid_out(entry.value, layouts) }
    if step.operation is :subtract {
      pieces[label] = Parents { left: [id], right: matches.map(entry => entry.value) }
    } else {
      for entry in matches {
        pieces[(copy label) + narrow(entry.key, right, extra)] = Parents {
          left: [id],
          right: [entry.value],
        }
      }
    }
  }

  pieces
}

// Returns the part of one of the table's labels that's about these columns.
fn narrow(label: [Text], table: Table, columns: [Text]) -> Key {
  select(label, positions(table.split_by, columns))
}
