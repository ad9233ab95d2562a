# depots

Works out where to lay fuel depots, and how many shuttle trips it takes, to get a tractor farther
than one load of fuel will take it, and home again.
