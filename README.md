# motorid

Finds out how an unlabeled hub motor's power and sensor wires are connected, then builds and tests
the commutation table that turns it smoothly. The motor is simulated.
