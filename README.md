# A Dance for Fewer Dancers

A dance company's HTTP service, on Postgres. It copies a piece for a smaller cast, and folds a
removed role's passages into the roles that remain.
