db.password=correct-horse
