db.password=battery-staple
