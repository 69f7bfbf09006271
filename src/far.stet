// The mark on a village that the donkey seldom reaches, and whose books are loaded early.

// `last_trip` is the last that had been loaded when the village was marked.
pub data FarMark { last_trip: Size }
