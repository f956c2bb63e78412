# Ice Cube Corridor Derby

Two ice cubes, one in each ear, race through a hotel that keeps rearranging itself.
