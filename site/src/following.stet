// Strokes that were joined to a corner while it showed away from its ink.
