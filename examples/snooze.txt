# Two devices disagree while one is offline, and it crashes before it can tell the other.
devices laptop phone
mail m1 Travel "Check in for your flight"
sync
offline phone
snooze phone m1 2h
crash phone
wait 10m
archive laptop m1
restart phone
online phone
sync
why laptop m1
wait 2h
show
