# Notes

## Open questions
- **Should a blocked zone go on being watered?** The spec only says that a burst one stays off. A blocked one is left out too, since the meter couldn't vouch for the zones beside it. It's tested again every night, and goes back to work by itself once it flows.
- **May a test run outside the permitted hours, or cut a soak short?** It's taken that it may not. So a fault that shows as the hours end is reported at once, but its zone is named the next night.

## Rules that must always hold
1. The open zones never ask for more than the tap can supply.
2. Every zone gets its full soak between runs, and a test counts as a run.
3. No zone is open outside the permitted hours.
4. A zone that's found to be burst stays off until I reset it, even through a restart, and the other zones go on being watered.
5. Flow with every zone closed shuts the main valve, and it stays shut until I reset it.
6. When a zone bursts or blocks, I'm told which one, and a sound zone isn't blamed.
7. Nobody without the token can see or change my garden.
