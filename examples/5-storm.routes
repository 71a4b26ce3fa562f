title A storm that keeps growing
note Three peers pass on everything, and each prefers a detour. Messages are sent
note faster than they're delivered, so no state comes back and there's no verdict.

networks Ash Birch Cove Home
origin Home
probe Ash

Ash provides Home
Birch provides Home
Cove provides Home
Ash peers Birch Cove
Birch peers Cove

Ash ranks from peers at 400
Birch ranks from Cove at 500
Birch ranks from Ash at 400
Cove ranks from peers at 400

Ash shares all with peers
Birch shares all with peers
Cove shares all with peers
