# Three many-to-many tables in a ring. The weights are fractions, and every order could balloon.
table stocks  40,000 rows (shop, product) distinct
table buys   900,000 rows (customer, product) distinct
table visits 250,000 rows (customer, shop) distinct
