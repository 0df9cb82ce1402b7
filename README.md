# floorplan

A Stet package that edits a plan of rooms or zones through the walls that they share.
