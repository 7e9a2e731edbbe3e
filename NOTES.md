# Notes

## Rules that must always hold
These hold whatever the sitter orders, and through a restart.

1. The open zones never ask for more than the tap can supply. A `tap` figure counts as that supply from when the sitter sets it until the sitter changes it.
2. Every zone gets its full soak between runs, and a test counts as a run.
3. No zone is open outside the permitted hours, or while it's held. A hold lasts until its time comes or the sitter changes it.
4. A zone that's found to be burst stays off until the sitter resets it, and no order turns on a zone that's shut off.
5. The other zones go on being watered, however many are burst or blocked. A blocked zone costs them little more than the minutes of its retests, and its retest is never put off for ever. The one exception is that suspects go first, so repeated resets can use up very short hours.
6. Flow with every zone closed shuts the main valve, and it stays shut until the sitter resets it.
7. When a zone bursts or blocks, the sitter is told which one, with the number that its reset needs, and a sound zone isn't blamed. README.md gives the two limits on this: one failed test is enough, and two faults can cancel at the meter.
8. Once a zone that was shut off has been reset, it's never shut off again on a reading from before the reset.
9. No order takes effect twice, or undoes a later one.
10. Nobody without the token can see or change the garden, and the server never starts with a token that no request could carry.

## Other rules
**Watering**
- A zone is thirsty once its soil is under 40 to 60% full, by its plants, and is then watered until it's full. `keep` replaces that level from the next minute.
- A run is as long as it can be without runoff or overfilling the soil, and at most 30 minutes. A soak is at least 10. A zone that would run off within a minute, or that needs more than the garden file's tap, is refused at startup.
- A new garden starts at 00:00 on day 1, with a soak for every zone.
- Rain stops runs and tests from the end of its first minute until it's over. A zone then goes on soaking until its puddle is gone.
- A zone under 15% moist is reported as dry, and not again until it has recovered to its plants' level, whatever `keep` says.

**Turns**
- The zone whose last turn ended longest ago goes first, however dry the others are. Another goes ahead only with a run that ends no later than the last of those under way.
- At most one zone opens in a minute. After an order or a reset, the next opens no sooner than the next minute.
- A run or a test is a turn. But a run that starts too late to finish within the hours keeps its zone's place in line, whatever ends it, though not twice in a row.
- A zone that's held, or that needs more than the `tap` figure, keeps its place in line and keeps nobody waiting, even as a suspect. It can still be reset, given orders or reported dry, and a leak still shuts the main. No alert says that a zone needs more than the figure.

**Faults**
- The meter may be 0.5 L/min out while zones are open. With all of them closed, any flow is a leak, so a stuck valve is reported as a leak in the main.
- Water from a minute that the meter disagreed with isn't added to any zone's moisture.
- A suspect is tested ahead of everything else, and once it's ready no new run starts. Its test waits for the hours, for its soak, and for runs that began while it soaked. So if the hours are short, or a fault shows as they end, the verdict can come the next night.
- A blocked zone isn't watered until it passes a test. It's due for another 12 hours after its last, once the zones that have gone longer without a turn have had theirs. Runs go on past that retest, unless the hours last all day, when no new run starts once it's first in line. There's no new alert if it's still blocked.
- A reset drops its zone's test if that has just failed, and the zone is tested again after a soak. A test that's under way counts, and a leak in the minute after a dropped one still shuts the main.
- Resetting what isn't shut off, even a suspect, does nothing and succeeds, whatever alert it names.

**Orders**
- A zone that's owed minutes wants water even if it isn't thirsty, and takes its ordinary turn. Unless it's thirsty, no run begins that's longer than what's owed. A `water` order never shortens a run under way.
- Each minute of a run that the meter agrees with pays one that's owed, even if the run began before the order. Tests pay nothing.
- A `water` order waits through holds and faults. It ends in the first minute that leaves it paid, or leaves no room in the soil for another minute's water, even if rain filled it. Replacing or cancelling it raises no alert.
- A burst or blocked zone refuses `water`, except for 0.
- Under a lower `tap`, each open zone stays open if it fits beside those earlier in the garden file that stayed open.
- When a hold or a `tap` closes a zone, it does so at once, and the soak starts then. A test that it interrupts has no verdict, and is redone when the zone is next ready, which for a blocked one is 12 hours later at the soonest. One whose minute is over keeps its verdict.
- `tap` changes only what the controller asks for. The check of the garden file at startup, and the simulated pipes and meter, go by the file's figure.
- An order with the wrong number is refused for that, ahead of any other reason. A refused order changes nothing and uses no number. One that's malformed or out of range isn't a command.

**The server**
- The latest 10,000 alerts are kept, and 1,000 sitters can watch at once. A restart ends every watch. `alerts` and `watch` refuse a number that hasn't been reached.
- An alert is sent, and a command confirmed, only once it's saved. Simulated time stands still while the server is down or can't save.
- Whoever has the token may use every command.
- The server won't start on data that was saved for another garden file, even if only the hours differ, or on data that another server is using. `--seed` only applies to new data.
- Data that was saved before a kind of order existed opens with none of that kind in force.
