// Refuses input that a route would otherwise ignore, since whoever sent it meant something by it.
