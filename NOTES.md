# Notes

## Open questions
- **Should a blocked zone go on being watered?** The spec only says that a burst one stays off. A blocked one is left out too, since the meter couldn't vouch for the zones beside it. It's tested again in its turn, which is usually every night, and goes back to work by itself once it flows. Until then it dries out, which takes the sample lawn two days.
- **May a test run outside the permitted hours, or cut a soak short?** It's taken that it may not. So a fault that shows as the hours end is reported at once, but its zone is named the next night.
- **Should a test of a suspect or reset zone go ahead of the watering?** It's taken that it should, so that a fault is named quickly. So if the hours are only a minute or two long, a sitter who resets an unmended zone every day leaves no time for the others, which breaks rule 4. If it waited its turn, they'd be watered, but a fault could take a whole round of runs to name.
- **Should a zone have to fail two tests before it's blamed?** One is taken to be enough. So a leak that lasts for just the minute of a zone's test is taken for a burst there, which breaks rule 6, and that zone stays off until it's reset. A second test would make that rarer, but would delay every report by a soak.
- **When the hours are too short for every zone, should the driest go first?** Zones just take turns, however dry they are. Even zones that are alike can then differ, with one getting about twice another's water. If the driest went first, one that never fills could keep the others waiting.
- **Should it be possible to change the garden file and keep the data?** It isn't, even for new hours. New data is a new garden, with nothing shut off and no alerts.

## Rules that must always hold
1. The open zones never ask for more than the tap can supply.
2. Every zone gets its full soak between runs, and a test counts as a run.
3. No zone is open outside the permitted hours.
4. A zone that's found to be burst stays off until I reset it, even through a restart, and the other zones go on being watered, however many are burst or blocked.
5. Flow with every zone closed shuts the main valve, and it stays shut until I reset it.
6. When a zone bursts or blocks, I'm told which one, with the number that its reset needs, and a sound zone isn't blamed.
7. Nobody without the token can see or change my garden.

## Other rules
- A zone is thirsty once its soil is under 40 to 60% full, by its plants, and is then watered until it's full.
- A run is as long as it can be without runoff or overfilling the soil, and at most 30 minutes. A soak is at least 10. A zone that would run off within a minute, or that needs more than the tap, is refused at startup.
- A new garden starts at 00:00 on day 1, with a soak for every zone.
- The zone whose last turn ended longest ago goes first. Another goes ahead only with a run that ends no later than the last of those under way. At most one zone opens in a minute.
- A run or a test is a turn. But a zone whose run is cut short by the end of the hours keeps its place in line, though not twice in a row.
- Rain stops runs and tests from the end of its first minute until it's over. A zone then goes on soaking until its puddle is gone.
- The meter may be 0.5 L/min out while zones are open. With all of them closed, any flow is a leak.
- Water from a minute that the meter disagreed with isn't added to any zone's moisture.
- A test lasts a minute. Once one is due, no new run starts until it's done. A zone that's suspected or reset is tested ahead of everything else.
- A zone that's reset is tested alone before it's watered again. Resetting what isn't shut off does nothing, and succeeds, whatever alert it names.
- A blocked zone is due for another test 12 hours after its last, once the zones that have gone longer without a turn have had theirs. There's no new alert if it's still blocked.
- A stuck valve is reported as a leak in the main, since closing zones can't tell the two apart.
- A zone under 15% moist is reported as dry, and not again until it has recovered.
- The latest 10,000 alerts are kept, and 1,000 sitters can watch at once. A restart ends every watch. `alerts` and `watch` refuse a number that hasn't been reached.
- An alert is sent, and a command confirmed, only once it's saved. Simulated time stands still while the server is down or can't save.
- The token is 16 to 256 bytes with no spaces, and whoever has it may use every command.
- The server won't start on data that was saved for another garden file, and `--seed` only applies to new data.
