# Notes

## Open questions about the spec
- **Which fuel is to be saved?** We take it to be the fuel that's drawn from the base. What lies in
  caches has been paid for, so a plan will burn much of it to save a little at the base.

## Rules that must always hold
1. The tractor never carries more than its capacity.
2. The tractor never dips into its reserve.
3. No trip takes fuel from a depot before it has been left there.
4. Fuel drawn equals fuel burned plus fuel remaining, exactly.
5. No fuel is left where depots are forbidden.
6. The tractor gets to the goal, and home again.
7. No other plan draws less from the base, and I'm never told that there's no plan when there is one.
