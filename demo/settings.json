{"hidden": ["total", "tax", "orders_*"], "excused": ["cart:5 *"]}
