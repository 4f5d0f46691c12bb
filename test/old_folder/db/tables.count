50
