# Maps of the Far Valley

An exploration game, served over HTTP. Players build maps from imperfect bearings, trade them, and
are judged by whether simulated hikers arrive.
