[
  {
    "name": "checkout works",
    "steps": [
      {"statement": "test:1 price = 120", "writes": ["price"], "is_test_code": true},
      {"statement": "cart:1 total = price", "reads": ["price"], "writes": ["total"]},
      {"statement": "cart:2 if total > 100", "reads": ["total"]},
      {"statement": "cart:3 total -= 10", "reads": ["total"], "writes": ["total"], "branch": 2},
      {"statement": "cart:4 free_shipping = true", "writes": ["free_shipping"], "branch": 2},
      {"statement": "cart:5 tax = total / 5", "reads": ["total"], "writes": ["tax"]},
      {"statement": "cart:6 order.due = total + tax", "reads": ["total", "tax"], "writes": ["order.due"]},
      {"statement": "cart:7 orders_placed += 1", "reads": ["orders_placed"], "writes": ["orders_placed"]},
      {"statement": "test:3 assert free_shipping", "reads": ["free_shipping"], "is_assertion": true, "is_test_code": true},
      {"statement": "test:4 assert price == 120", "reads": ["price"], "is_assertion": true, "is_test_code": true}
    ]
  }
]
