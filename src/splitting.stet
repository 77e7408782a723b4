// Cuts a plan's tables into pieces, revision by revision. A piece whose ancestry didn't change is
// shared with the revision before, and every other piece gets a new id.
import ./lineage { Lineage, Piece, PieceId }
import ./plan { Plan, Step, Table, TableId, positions }
import ./tables { Key, Quantity, Rows, select }

// What a revision brings: its new pieces of input, and the pieces that make up its forecast.
pub data Release { at: Duration, originals: Map<PieceId, Frozen<Rows>>, results: List<PieceId> }

pub data Project { lineage: Lineage, releases: List<Release> }

// One table's pieces in one revision, by their labels.
type Layout = Map<Key, PieceId>

data Parents { left: List<PieceId> = [], right: List<PieceId> = [] }

type Splitter {
  plan: read Plan,
  lineage: Lineage,
  originals: Map<PieceId, Frozen<Rows>> = Map(),
  revision: Size = 0,
}
  claim every piece in @lineage.pieces { piece.last_revision <= @revision }
  claim every id, rows in @originals {
    @lineage.pieces.get(id) is some(piece)
      and piece.parents.is_empty()
      and is_true_to(@plan, piece, rows.value)
  }

// In each revision that it belongs to, an input's piece has just the rows that the plan gives it.
spec fn is_true_to(plan: Plan, piece: Piece, rows: Rows) -> Bool {
  is_input(plan, piece.table) and every revision in piece.first_revision..=piece.last_revision {
    every key: Key {
      rows.get(key) == figure(plan, revision, piece.table, piece.label, key)
    }
  }
}

spec fn is_input(plan: Plan, id: TableId) -> Bool {
  plan.tables.get(id) is some(table) and table.step is none
}

// The latest figure for the key as of this revision, if its row goes under this label.
spec fn figure(plan: Plan, revision: Int, id: TableId, label: Key, key: Key) -> Quantity? {
  decreases revision + 1

  changes = (try plan.revisions.get(revision)).changes
  if not goes_under(label, try plan.tables.get(id), key) { return none }
  if changes.get(id) is some(rows) and rows.has(key) { return rows[key] }
  figure(plan, revision - 1, id, label, key)
}

spec fn goes_under(label: Key, table: Table, key: Key) -> Bool {
  label.size == table.split_by.size and every at, name in table.split_by {
    table.columns.find(name) is some(column) and key.get(column) == label[at]
  }
}

pub fn split(plan: Plan) -> Project {
  // Each revision has a forecast whose pieces belong to it. By the claim on Lineage, so do all of
  // their ancestors.
  claim result.releases.size == plan.revisions.size
  claim every number, release in result.releases {
    result.lineage.all_belong_to(release.results, number)
  }

  // The inputs that belong to a revision have its figures, and no other revision's.
  claim every release in result.releases {
    every id, rows in release.originals {
      result.lineage.pieces.get(id) is some(piece) and is_true_to(plan, piece, rows.value)
    }
  }

  var splitter = Splitter { plan, lineage: Lineage.new(plan.tables) }
  var layouts = List.filled(plan.tables.size, Layout()), releases = List<Release>()
  for number, revision in plan.revisions {
    invariant splitter.revision <= number and releases.size == number
    invariant identical(splitter.plan, plan)
    invariant every id, layout in layouts { splitter.is_layout_of(id, number - 1, layout) }
    invariant every release in releases {
      every id, rows in release.originals { identical(splitter.originals.get(id), some(rows)) }
    }

    invariant every earlier, release in releases {
      splitter.lineage.all_belong_to(release.results, earlier)
    }

    splitter.revision = number
    first_new = splitter.lineage.pieces.size
    layouts = splitter.split_tables(layouts)

    results = layouts[plan.tables.size - 1].values()
    originals = splitter.originals.filter((id, _) => id >= first_new)
    releases.push(Release { at: revision.at, originals, results })
  }

  Project { lineage: take splitter.lineage, releases }
}

// Each entry is the revision's piece for its label, and an input has an entry for each of its rows.
spec fn Splitter.is_layout_of(self, id: TableId, revision: Int, layout: Layout) -> Bool {
  is_from(id, revision, layout, @lineage)
    and if is_input(@plan, id) {
      every label: Key {
        every key: Key {
          layout.has(label) or figure(@plan, revision, id, label, key) is none
        }
      }
    }
}

spec fn is_from(table: TableId, revision: Int, layout: Layout, lineage: Lineage) -> Bool {
  every label, id in layout {
    lineage.pieces.get(id) is some(piece)
      and piece.belongs_to(revision)
      and piece.table == table
      and piece.label == label
  }
}

// Within one revision, pieces are only added or carried over.
spec fn Splitter.follows(self, before: Splitter) -> Bool {
  @revision == before.revision
    and identical(@plan, before.plan)
    and (every id, rows in before.originals { identical(@originals.get(id), some(rows)) })
    and @lineage.pieces.size >= before.lineage.pieces.size
    and every id, piece in before.lineage.pieces {
      @lineage.pieces[id].first_revision == piece.first_revision
        and @lineage.pieces[id].table == piece.table
        and @lineage.pieces[id].label == piece.label
        and @lineage.pieces[id].last_revision >= piece.last_revision
    }
}

// Returns each table's layout. They start empty, so that a step can't read a piece that's left over
// from the previous revision.
fn Splitter.split_tables(edit self, previous: [Layout]) -> List<Layout> {
  proved require every id, layout in previous { @is_layout_of(id, @revision - 1, layout) }
  claim every id, layout in result { @is_layout_of(id, @revision, layout) }
  claim @follows(old self)

  plan = @plan
  var layouts = List<Layout>()
  for id, table in plan.tables {
    invariant @follows(old self) and layouts.size == id

    layouts.push(match table.step {
      none => @split_input(id, previous[id], @rows_by_label(id, previous[id]))
      some(step) =>
        @split_step(id, step, previous[id], parents_by_label(plan, table, step, layouts))
    })
  }

  layouts
}

spec fn cell(pieces: Map<Key, Rows>, label: Key, key: Key) -> Quantity? {
  (try pieces.get(label)).get(key)
}

// The pieces have all of an input's rows in this revision, and no others.
spec fn Splitter.is_whole_input(self, id: TableId, pieces: Map<Key, Rows>) -> Bool {
  every label: Key {
    every key: Key {
      cell(pieces, label, key) == figure(@plan, @revision, id, label, key)
    }
  }
}

// Applies this revision's changes to an input's previous pieces.
fn Splitter.rows_by_label(self, id: TableId, previous: Layout) -> Map<Key, Rows> {
  proved require is_input(@plan, id)
  proved require @is_layout_of(id, @revision - 1, previous)
  claim @is_whole_input(id, result)

  table = @plan.tables[id]
  label_columns = positions(table.columns, table.split_by)
  var pieces = Map<Key, Rows>()
  for label, piece in previous {
    invariant every other: Key {
      every key: Key {
        cell(pieces, other, key)
          == if _rest.has(other) { none } else { figure(@plan, @revision - 1, id, other, key) }
      }
    }

    pieces[label] = @originals[piece].value
  }

  changes = @plan.revisions[@revision].changes.get(id) else return pieces
  for key, quantity in changes {
    invariant every label: Key {
      every other: Key {
        revision = if _rest.has(other) { @revision - 1 } else { @revision }
        cell(pieces, label, other) == figure(@plan, revision, id, label, other)
      }
    }

    label = select(key, label_columns)
    prove every other: Key { goes_under(other, table, key) == (other == label) }
    pieces.get_or_insert(label, Rows())[key] = quantity
  }

  pieces
}

fn Splitter.split_input(
  edit self,
  id: TableId,
  previous: Layout,
  pieces: Map<Key, Rows>,
) -> Layout {
  proved require is_input(@plan, id)
  proved require is_from(id, @revision - 1, previous, @lineage)
  proved require @is_whole_input(id, pieces)
  claim @is_layout_of(id, @revision, result) and @follows(old self)

  var layout = Layout()
  for label, rows in pieces {
    invariant is_from(id, @revision, layout, @lineage) and @follows(old self)
    invariant every other, _ in pieces { _rest.has(other) or layout.has(other) }

    prove every key: Key { rows.get(key) == cell(pieces, label, key) }
    if previous.get(label) is some(same) and @originals[same].value == rows {
      @lineage.carry_over(same, @revision)
      layout[label] = same
    } else {
      piece = @lineage.add(Piece {
        table: id,
        label,
        first_revision: @revision,
        last_revision: @revision,
      })

      @originals[piece] = Frozen.of(rows)
      layout[label] = piece
    }
  }

  layout
}

fn Splitter.split_step(
  edit self,
  id: TableId,
  step: Step,
  previous: Layout,
  pieces: Map<Key, Parents>,
) -> Layout {
  proved require not is_input(@plan, id)
  proved require is_from(id, @revision - 1, previous, @lineage)
  proved require every _, operands in pieces {
    @lineage.all_belong_to(operands.left + operands.right, @revision)
  }

  claim is_from(id, @revision, result, @lineage) and @follows(old self)

  var layout = Layout()
  for label, operands in pieces {
    invariant is_from(id, @revision, layout, @lineage) and @follows(old self)

    parents = operands.left + operands.right
    if previous.get(label) is some(same) and @lineage.pieces[same].parents == parents {
      @lineage.carry_over(same, @revision)
      layout[label] = same
    } else {
      layout[label] = @lineage.add(Piece {
        table: id,
        label,
        parents,
        left_count: operands.left.size,
        seconds: step.seconds,
        first_revision: @revision,
        last_revision: @revision,
      })
    }
  }

  layout
}

spec fn is_laid_out(id: PieceId, layouts: [Layout]) -> Bool {
  any layout in layouts {
    any _, piece in layout { piece == id }
  }
}

spec fn has_parents_in(layouts: [Layout], pieces: Map<Key, Parents>) -> Bool {
  every _, parents in pieces {
    (every id in parents.left { is_laid_out(id, layouts) })
      and (every id in parents.right { is_laid_out(id, layouts) })
  }
}

// Works out which pieces a step's table has, and which pieces each one is derived from.
fn parents_by_label(plan: Plan, table: Table, step: Step, layouts: [Layout]) -> Map<Key, Parents> {
  claim has_parents_in(layouts, result)

  right_id = step.right else step.left
  left = plan.tables[step.left]
  right = plan.tables[right_id]
  var pieces = Map<Key, Parents>()

  if step.operation is :total(_) | :scale(_, _) | :add {
    // Each parent goes into just one piece.
    for label, id in layouts[step.left] {
      pieces.get_or_insert(narrow(label, left, table.split_by), Parents {}).left.push(id)
    }

    if step.right is none { return pieces }
    for label, id in layouts[right_id] {
      pieces.get_or_insert(narrow(label, right, table.split_by), Parents {}).right.push(id)
    }

    return pieces
  }

  // Each left piece meets the right pieces whose labels don't contradict its own.
  common = right.split_by.filter(name => left.split_by.has(name))
  extra = right.split_by.filter(name => not left.split_by.has(name))
  candidates = layouts[right_id].entry_list().group_by(entry => narrow(entry.key, right, common))
  for label, id in layouts[step.left] {
    invariant has_parents_in(layouts, pieces)

    matches = candidates.get(narrow(label, left, common)) else []
    prove every entry in matches { layouts[right_id].entry_list().has(entry) }
    prove every entry in matches { is_laid_out(entry.value, layouts) }
    if step.operation is :subtract {
      pieces[label] = Parents { left: [id], right: matches.map(entry => entry.value) }
    } else {
      for entry in matches {
        pieces[(copy label) + narrow(entry.key, right, extra)] = Parents {
          left: [id],
          right: [entry.value],
        }
      }
    }
  }

  pieces
}

// Returns the part of one of the table's labels that's about these columns.
fn narrow(label: [Text], table: Table, columns: [Text]) -> Key {
  select(label, positions(table.split_by, columns))
}
