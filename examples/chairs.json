{
  "workers": 2,
  "budget_rows": 2,
  "inputs": [
    { "name": "sales", "columns": ["region", "store", "product"], "split_by": ["region", "store"],
      "rows": [["north", "leeds", "chair", 3], ["north", "york", "chair", 4],
               ["south", "bath", "chair", 5]] },
    { "name": "recipe", "columns": ["product", "part"],
      "rows": [["chair", "leg", 4], ["chair", "seat", 1]] }
  ],
  "steps": [
    { "name": "regional", "seconds": 100, "op": "total", "of": "sales", "by": ["region", "product"] },
    { "name": "parts", "seconds": 10, "op": "multiply", "left": "regional", "right": "recipe" },
    { "name": "order", "seconds": 50, "op": "total", "of": "parts", "by": ["part"] }
  ],
  "revisions": [{ "at_seconds": 1000, "changes": { "sales": [["south", "bath", "chair", 6]] } }]
}
