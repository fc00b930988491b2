The keeper climbs the tower, and paints the window.
She climbed the towers of two islands, and painted their windows.
Climbing is slow work, and so is painting.
Keepers climb, paint, watch the rivers and signal to ships.
A ship signals when it enters the river, and the keeper records it.
The ship entered at night, and signaled twice.
Entering the harbor, a captain is signaling and a sailor is recording the depth.
Captains enter harbors slowly, and sailors record what they see.
He recorded the storm, and repaired a lantern.
Storms break lanterns, so the keeper repairs them, and is always repairing something.
To repair a new lantern is easy.
The news reached the island, and the news explains the delay.
Nobody can explain the glass.
