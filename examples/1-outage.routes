title Home loses its main link
note Let the routes settle, then fail the link to Haven. Juno's traffic is dropped,
note goes around in circles, and ends up on a long detour through Inlet.

networks Apex Bolt Crest Delta Ember Fjord Grove Juno Haven Kite Inlet Home
origin Home
probe Juno

# The backbones
Apex peers Bolt Crest
Bolt peers Crest
Apex provides Delta Ember
Bolt provides Ember Fjord
Crest provides Grove

# The regions
Delta peers Ember
Fjord peers Grove
Delta provides Juno Haven
Ember provides Haven
Fjord provides Kite
Grove provides Inlet

# Home has two ways out
Haven provides Home
Inlet provides Home

# Fjord's link to Grove is thin, so it's only for emergencies.
Fjord ranks from Grove at 50

then fail Haven Home
then Fjord favors Grove
then restore Haven Home
