secret           db.password
must-differ      db.password
must-differ      domain
must-differ      payments.account
scale            db.pool 3
scale            workers[*].replicas 3
only-in-staging  debug_toolbar
