# Notes

## Open questions
- **Should a gap that never ends stop the test?** The spec only says that the clock pauses. So a
  broken specimen or a dead thermocouple raises an alarm, and the rig stays hot until a person acts.
- **What should happen to a rig that's already under load when a new test starts?** It may be
  someone else's test, so it's left exactly as it is, with an alarm.
- **Should a furnace that was switched off under load be switched on again?** The spec says to hold
  the temperature, so it is. A controller whose own safety trip has fired has to refuse that.

## Rules that must always hold
1. My specimen is never cooled until its unloading has been confirmed. Without that, the furnace
   stays hot and I get an alarm.
2. Time only counts while my specimen is under its load, with fresh readings inside my band. After
   a gap, it doesn't count until the readings are steady again.
3. A test isn't called complete until it has all the qualified time that I asked for.
4. Every moment of the hold is either qualified or in a gap that the report lists.
5. The load isn't applied until the temperature has been steady for the whole soak.
6. One stuck rig never holds up the others, while they run or while they shut down.
