// Edits a plan of rooms or zones through the walls that they share.

pub module
