# Items and payments are both one-to-many, so only a limit keeps their join's ceiling low.
table items    4,000,000 rows (item_id, order_id) key (item_id)
table payments 1,200,000 rows (payment_id, order_id) key (payment_id)
  at most 5 rows per (order_id)
