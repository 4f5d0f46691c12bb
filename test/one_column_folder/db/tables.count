20
