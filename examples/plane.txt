# The user archives a conversation on a plane, unaware that an important reply has arrived.
devices laptop phone
mail m1 Dana "Is the budget final?"
sync
offline laptop
mail m2 Lee "Don't send it, the totals are wrong" re m1
wait 1h
read laptop m1
archive laptop m1
show
online laptop
sync
show
