# Who likes a post by someone they follow?
table follows 2,000,000 rows (reader, author) distinct
table likes   5,000,000 rows (reader, post) distinct
table posts     800,000 rows (post, author) key (post)

order follows, likes, posts
