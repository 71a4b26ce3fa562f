title Two peers in a standoff
note Ash and Birch each prefer to reach Home through the other. While their
note messages keep crossing they never agree, but hurrying one can settle it.

networks Ash Birch Home
origin Home
probe Ash

Ash provides Home
Birch provides Home
Ash peers Birch

Ash ranks from Birch at 400
Birch ranks from Ash at 400
