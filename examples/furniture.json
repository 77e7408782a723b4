{
  "workers": 3,
  "budget_rows": 18,
  "inputs": [
    { "name": "sales", "columns": ["region", "store", "product", "week"],
      "split_by": ["region", "store"],
      "rows": [
        ["north", "leeds", "chair", "w1", 33], ["north", "leeds", "chair", "w2", 35],
        ["north", "leeds", "desk", "w1", 6], ["north", "leeds", "desk", "w2", 11],
        ["north", "leeds", "shelf", "w1", 18], ["north", "leeds", "shelf", "w2", 19],
        ["north", "york", "chair", "w1", 30], ["north", "york", "chair", "w2", 28],
        ["north", "york", "desk", "w1", 6], ["north", "york", "desk", "w2", 6],
        ["north", "york", "shelf", "w1", 18], ["north", "york", "shelf", "w2", 20],
        ["south", "bath", "chair", "w1", 35], ["south", "bath", "chair", "w2", 51],
        ["south", "bath", "desk", "w1", 12], ["south", "bath", "desk", "w2", 6],
        ["south", "bath", "shelf", "w1", 15], ["south", "bath", "shelf", "w2", 20],
        ["south", "hove", "chair", "w1", 43], ["south", "hove", "chair", "w2", 37],
        ["south", "hove", "desk", "w1", 8], ["south", "hove", "desk", "w2", 12],
        ["south", "hove", "shelf", "w1", 14], ["south", "hove", "shelf", "w2", 13],
        ["west", "truro", "chair", "w1", 34], ["west", "truro", "chair", "w2", 32],
        ["west", "truro", "desk", "w1", 6], ["west", "truro", "desk", "w2", 12],
        ["west", "truro", "shelf", "w1", 22], ["west", "truro", "shelf", "w2", 24],
        ["west", "wells", "chair", "w1", 34], ["west", "wells", "chair", "w2", 51],
        ["west", "wells", "desk", "w1", 8], ["west", "wells", "desk", "w2", 7],
        ["west", "wells", "shelf", "w1", 14], ["west", "wells", "shelf", "w2", 16]
      ] },
    { "name": "recipes", "columns": ["product", "part"],
      "rows": [
        ["chair", "leg", 4], ["chair", "seat", 1], ["chair", "screw", 12],
        ["desk", "leg", 4], ["desk", "board", 2], ["desk", "screw", 20],
        ["shelf", "board", 5], ["shelf", "screw", 24]
      ] },
    { "name": "stock", "columns": ["part"],
      "rows": [["leg", 300], ["seat", 400], ["board", 120], ["screw", 2500]] }
  ],
  "steps": [
    { "name": "by_store", "seconds": 120, "op": "total", "of": "sales", "by": ["region", "store", "product"] },
    { "name": "by_region", "seconds": 60, "op": "total", "of": "by_store", "by": ["region", "product"] },
    { "name": "next_week", "seconds": 300, "op": "scale", "of": "by_region", "times": 55, "per": 100 },
    { "name": "parts", "seconds": 20, "op": "multiply", "left": "next_week", "right": "recipes" },
    { "name": "all_parts", "seconds": 90, "op": "total", "of": "parts", "by": ["part"] },
    { "name": "to_order", "seconds": 10, "op": "subtract", "left": "all_parts", "right": "stock" }
  ],
  "revisions": [
    { "at_seconds": 1200, "changes": { "sales": [["north", "york", "desk", "w2", 60]] } }
  ]
}
