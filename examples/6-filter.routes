title A filter that looks harmless
note Apex never uses a route through Spare, so the proposal rejects them all.
note Press w, and every path settles just as it does today. Then press s.

networks Apex Bolt Main Spare Juno Kite Home
origin Home
probe Juno

Apex peers Bolt
Apex provides Main Juno
Bolt provides Spare Kite

# Home has two ways out
Main provides Home
Spare provides Home

proposed Apex rejects via Spare

then fail Main Home
then restore Main Home
