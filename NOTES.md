# Notes

## Open questions
- **Does water pass through an apartment that has two feeds?** The spec doesn't say. The program
  takes it that all the pipes of an apartment are joined, so such an apartment is a
  cross-connection. That's the safe reading for whoever opens the pipe. But an apartment that keeps
  one of its feeds doesn't count as losing water. If the feeds are really separate, as for a kitchen
  and a bathroom, list them as two apartments, such as `4-kitchen` and `4-bath`.
- **Is a stuck valve stuck open?** The program takes it that it is. A valve that's stuck shut is
  recorded by leaving out one of its pipes.
- **Can water run both ways in every pipe?** The program takes it that it can. It knows nothing of
  check valves, pressure, or the water that's left standing in a closed riser.

## Rules that must always hold
1. When I close the valves on a notice, no water reaches the apartment, from any supply or through
   any cross-connection.
2. I'm never told to close a stuck valve.
3. A notice lists exactly the other apartments that lose water.
4. I'm sent to the nearest valves, each of them is needed, and nobody loses water who could have
   kept it.
5. I'm told that an apartment can't be shut off only when no working valves would do it.
6. Everything is drawn on its stated floor.
7. Pipes meet in the picture only where they meet in the building.
