fn took(computing: Size, wait: Size = 1) -> Times? { Times { computing, wait } }

// The budgets are 0, 1, 2 and so on.
fn board(runs: [List<Times?>], deadline: Int? = none) -> Scoreboard {
  budgets = List.filled_by(runs.size, budget => BudgetRuns { budget, runs: runs[budget] })
  scoreboard(runs[0].size, budgets, deadline)
}

fn chosen(runs: [List<Times?>], deadline: Int? = none) -> Size? {
  board(runs, deadline).choice()?.budget
}

test mean {
  []        => none
  [1, 1, 2] => 1
  [2, 3]    => 3
  [1, 2, 2] => 2
}

test "the means leave out a trial that any budget gave up on, but the longest wait doesn't" {
  result = board([[took(10, 20), none], [took(8, 18), took(90, 99)]])
  expect result.compared_count == 1
  expect result.scores[0].gave_up == 1
  expect result.scores[1] == Score {
    budget: 1,
    gave_up: 0,
    mean_computing: 8,
    mean_wait: 18,
    longest_wait: LongestWait { seconds: 99, trial: 1 },
    late: none,
  }
}

test "the longest wait names the first trial that had it" {
  expect longest_wait([none, took(1, 4), took(1, 7), took(1, 7)])
    == LongestWait { seconds: 7, trial: 2 }
  expect longest_wait([none, took(0, 0)]) == LongestWait { seconds: 0, trial: 1 }
}

test "a run is late if it gives up, or waits for longer than the deadline" {
  expect board([[none, took(1, 59), took(1, 60), took(1, 61)]], deadline: 60).scores[0].late == 2
}

test "giving up least counts for more than computing or lateness" {
  runs: List<List<Times?>> = [[took(1, 1), none], [took(9, 9), took(9, 9)]]
  expect chosen(runs) == 1
  expect chosen(runs, deadline: 5) == 1
}

test "a deadline takes the place of computing, even in a tie" {
  runs: List<List<Times?>> = [[took(9, 9)], [took(8, 5)], [took(1, 6)]]
  expect chosen(runs) == 2
  expect chosen(runs, deadline: 5) == 1
  expect chosen(runs, deadline: 9) == 0
}

test "means that are printed alike tie, and so do those that cover no trials" {
  expect chosen([[took(3), took(3)], [took(2), took(3)]]) == 0
  expect chosen([[none, none], [took(9), none], [none, took(1)]]) == 1
}

test "no budget is chosen if no run finished" { expect chosen([[none], [none]]) is none }
