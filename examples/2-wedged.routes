title A backup that won't let go
note Home adds a backup link, which Spare treats as a last resort. Once the main
note link has failed and come back, traffic stays on the backup until that's reset.

networks Upper Main Spare Home
origin Home
probe Upper

Upper peers Main
Upper provides Spare
Main provides Home
Spare provides Home
down Spare Home

Spare ranks from Home at 50

then restore Spare Home
then fail Main Home
then restore Main Home
then fail Spare Home
then restore Spare Home
