// Cuts a plan's tables into pieces, revision by revision. A piece whose ancestry didn't change is
// shared with the revision before, and every other piece gets a new id.
import ./lineage { Lineage, Piece, PieceId }
import ./plan { Plan, Step, Table, TableId, positions }
import ./tables { Key, Rows, select }

// What a revision brings: its new pieces of input, and the pieces that make up its forecast.
pub data Release { at: Duration, originals: Map<PieceId, Frozen<Rows>>, results: List<PieceId> }

pub data Project { lineage: Lineage, releases: List<Release> }

// One table's pieces in one revision, by their labels.
type Layout = Map<Key, PieceId>

data Parents { left: List<PieceId> = [], right: List<PieceId> = [] }

type Splitter {
  lineage: Lineage,
  layouts: List<Layout>,
  originals: Map<PieceId, Frozen<Rows>> = Map(),
  revision: Size = 0,
}

pub fn split(plan: Plan) -> Project {
  var splitter = Splitter {
    lineage: Lineage.new(plan.tables),
    layouts: List.filled(plan.tables.size, Layout()),
  }

  var releases = List<Release>()
  for number, revision in plan.revisions {
    splitter.revision = number
    first_new = splitter.lineage.pieces.size
    for id, table in plan.tables {
      match table.step {
        none => splitter.split_input(id, table, revision.changes.get(id) else Rows())
        some(step) =>
          splitter.split_step(id, step, parents_by_label(plan, table, step, splitter.layouts))
      }
    }

    results = splitter.layouts[plan.tables.size - 1].values()
    if not splitter.lineage.all_belong_to(results, number) { panic("a forecast mixes revisions") }
    originals = splitter.originals.filter((id, _) => id >= first_new)
    releases.push(Release { at: revision.at, originals, results })
  }

  Project { lineage: take splitter.lineage, releases }
}

fn Splitter.split_input(edit self, id: TableId, table: Table, changes: Rows) {
  label_columns = positions(table.columns, table.split_by)
  var pieces = Map<Key, Rows>()
  for label, piece in @layouts[id] { pieces[label] = @originals[piece].value }
  for key, quantity in changes {
    pieces.get_or_insert(select(key, label_columns), Rows())[key] = quantity
  }

  for label, rows in pieces {
    if @layouts[id].get(label) is some(previous) and @originals[previous].value == rows {
      // allow(slow-guard): it's the check that revisions aren't mixed
      @lineage.carry_over(previous)
    } else {
      piece = @add(Piece { table: id, label, first_revision: @revision, last_revision: @revision })
      @originals[piece] = Frozen.of(rows)
    }
  }
}

fn Splitter.split_step(edit self, id: TableId, step: Step, pieces: Map<Key, Parents>) {
  for label, operands in pieces {
    parents = operands.left + operands.right
    if @layouts[id].get(label) is some(previous) and @lineage.pieces[previous].parents == parents {
      // allow(slow-guard): it's the check that revisions aren't mixed
      @lineage.carry_over(previous)
    } else {
      _ = @add(Piece {
        table: id,
        label,
        parents,
        left_count: operands.left.size,
        seconds: step.seconds,
        first_revision: @revision,
        last_revision: @revision,
      })
    }
  }
}

// A revision never removes a label, so a layout only has entries added or replaced.
fn Splitter.add(edit self, piece: Piece) -> PieceId {
  // allow(slow-guard): it's the check that revisions aren't mixed
  id = @lineage.add(piece)
  @layouts[piece.table][piece.label] = id
  id
}

// Works out which pieces a step's table has, and which pieces each one is derived from.
fn parents_by_label(plan: Plan, table: Table, step: Step, layouts: [Layout]) -> Map<Key, Parents> {
  right_id = step.right else step.left
  left = plan.tables[step.left]
  right = plan.tables[right_id]
  var pieces = Map<Key, Parents>()

  if step.operation is :total(_) | :scale(_, _) | :add {
    // Each parent goes into just one piece.
    for label, id in layouts[step.left] {
      pieces.get_or_insert(narrow(label, left, table.split_by), Parents {}).left.push(id)
    }

    if step.right is none { return pieces }
    for label, id in layouts[right_id] {
      pieces.get_or_insert(narrow(label, right, table.split_by), Parents {}).right.push(id)
    }

    return pieces
  }

  // Each left piece meets the right pieces whose labels don't contradict its own.
  common = right.split_by.filter(name => left.split_by.has(name))
  extra = right.split_by.filter(name => not left.split_by.has(name))
  candidates = layouts[right_id].entry_list().group_by(entry => narrow(entry.key, right, common))
  for label, id in layouts[step.left] {
    matches = candidates.get(narrow(label, left, common)) else []
    if step.operation is :subtract {
      pieces[label] = Parents { left: [id], right: matches.map(entry => entry.value) }
    } else {
      for entry in matches {
        pieces[(copy label) + narrow(entry.key, right, extra)] = Parents {
          left: [id],
          right: [entry.value],
        }
      }
    }
  }

  pieces
}

// Returns the part of one of the table's labels that's about these columns.
fn narrow(label: [Text], table: Table, columns: [Text]) -> Key {
  select(label, positions(table.split_by, columns))
}
