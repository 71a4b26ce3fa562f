title A carousel with no way off
note Each of three peers prefers to go through the next, but only if that one goes
note straight Home. No routing pleases all three, until a link fails.

networks Ash Birch Cove Dale Home
origin Home
probe Dale

Ash provides Home Dale
Birch provides Home
Cove provides Home
Ash peers Birch Cove
Birch peers Cove

Ash ranks path Birch Home at 400
Birch ranks path Cove Home at 400
Cove ranks path Ash Home at 400

then fail Birch Cove
then restore Birch Cove
