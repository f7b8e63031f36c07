# Notes

## Open questions
- **Does a load's fastest safe cooling apply at every temperature?** The spec gives one figure for each load, so it does. A program that crash-cools from a fusing temperature is refused, unless that figure allows it.
- **Should a stop still hold the annealing soak?** It doesn't. "Down safely" is taken to mean no faster than the load's safe cooling, from wherever the load is.
- **May a firing queue behind another in the same kiln?** No. Nobody would have changed the glass in between, so the request is refused.
- **Should firings outlive a crash?** The spec doesn't ask for that, so nothing is saved.

## Rules that must always hold
1. The heaters together never draw more than the limit.
2. A heater counts as on until its switch confirms that it's off.
3. A new firing never takes the heat that another load will need, now or later, to slow its cooling. It waits instead.
4. While its devices work, no load cools faster than its safe rate, beyond the ripple of taking turns.
5. A silent device is timed out, retried and reported, and the other kilns' devices don't wait for it.
6. Once I ask it to stop, nothing new starts, every load comes down safely, and every heater is switched off.
