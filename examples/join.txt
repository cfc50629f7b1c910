# A missing message links a muted conversation to one that matters.
devices laptop phone
mail m1 Sam "Lunch on Friday?"
sync
mute phone m1
mail m2 Kim "Pizza, please" re m1
sync
why laptop m1

# The laptop gets m4 without m3, so it looks like a new conversation there.
mail m3 Ana "Bringing in Dana from sales" re m2
hold laptop m3
mail m4 Dana "The client's contract expires today" re m3
sync
show laptop

release laptop m3
sync
show
