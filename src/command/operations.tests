// The figures of steps whose operands are split in different ways.
import server/scenarios { CommandResult, run_command }
import ../drafts { Draft, Input, add, multiply, row, scale, total }
import ../main { with_plan }
import ../samples { regional_sales }

test "a split table is added to an unsplit one, and the sum is scaled and rounded up"
    with scenarios {
  expected = """
    Forecast next, revision 1, ready at 0:01:00
    region  product  quantity
    north   chair           5
    south   chair           3
    west    desk            1

    Copies, with a budget of 0 rows: none

    Recomputed after 0 crashes and 0 lost transfers: nothing

    Finished at 0:01:00. An undisturbed run gives the same figures at 0:01:00.
    Workers computed for 0:01:00 in all.

    """

  web = Input {
    name: "web",
    columns: ["region", "product"],
    rows: [row("north chair", 2), row("west desk", 1)],
  }

  draft = Draft {
    inputs: [regional_sales(), web],
    steps: [
      add("both", 40, left: "sales", right: "web"),
      scale("next", 20, of: "both", times: 55, per: 100),
    ],
  }

  with_plan(draft, () => {
    expect run_command("plan --delay 0") == CommandResult { stdout: expected }
  })
}

// Two stores, of which one sells a lamp that has no recipe.
fn sales_and_recipes(recipes_split_by: List<Text>) -> List<Input> {
  sales = Input {
    name: "sales",
    columns: ["store", "product"],
    split_by: ["store"],
    rows: [row("s0 chair", 2), row("s1 desk", 3), row("s1 lamp", 9)],
  }

  recipes = Input {
    name: "recipes",
    columns: ["product", "part"],
    split_by: recipes_split_by,
    rows: [row("chair leg", 4), row("desk leg", 4), row("desk top", 1)],
  }

  [sales, recipes]
}

test "a product has a piece for each store and recipe, even a new store's" with scenarios {
  expected = """
    Forecast order, revision 1, ready at 0:00:45
    part  quantity
    leg         20
    top          3

    Forecast order, revision 2, ready at 0:02:05
    part  quantity
    leg         24
    top          3

    Copies, with a budget of 0 rows: none

    Recomputed after 0 crashes and 0 lost transfers: nothing

    Finished at 0:02:05. An undisturbed run gives the same figures at 0:02:05.
    Workers computed for 0:01:10 in all.

    """

  var draft = Draft {
    inputs: sales_and_recipes(recipes_split_by: ["product"]),
    steps: [
      multiply("demand", 10, left: "sales", right: "recipes"),
      total("order", 5, of: "demand", by: ["part"]),
    ],
  }

  draft.correct(100, "sales", row("s2 chair", 1))
  with_plan(draft, () => {
    expect run_command("plan --delay 0") == CommandResult { stdout: expected }
  })
}

test "a product's columns begin with its left table's, even if that's the unsplit one"
    with scenarios {
  expected = """
    Forecast demand, revision 1, ready at 0:00:10
    product  part  store  quantity
    chair    leg   s0            8
    desk     leg   s1           12
    desk     top   s1            3

    Copies, with a budget of 0 rows: none

    Recomputed after 0 crashes and 0 lost transfers: nothing

    Finished at 0:00:10. An undisturbed run gives the same figures at 0:00:10.
    Workers computed for 0:00:20 in all.

    """

  draft = Draft {
    workers: 2,
    inputs: sales_and_recipes(recipes_split_by: []),
    steps: [multiply("demand", 10, left: "recipes", right: "sales")],
  }

  with_plan(draft, () => {
    expect run_command("plan --delay 0") == CommandResult { stdout: expected }
  })
}
