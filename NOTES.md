# Notes

## Open questions
- **Does a `reset` of a zone that's only a suspect count as a reset, for rule 12?** It's taken that it doesn't. Such a command has always done nothing, and a repeated datagram could otherwise put off a verdict. So a suspect that's mended in the minute after its failed test is still shut off, and needs a reset with that alert's number.

## Rules that must always hold
1. The open zones never ask for more than the tap can supply, which is my `tap` figure while one is in force.
2. Every zone gets its full soak between runs, and a test counts as a run.
3. No zone is open outside the permitted hours.
4. A zone that's found to be burst stays off until I reset it, even through a restart, and the other zones go on being watered, however many are burst or blocked. A blocked zone costs them little more than the minutes of its retests, and its retest is never put off for ever. The one exception is that suspects go first, so repeated resets can use up very short hours.
5. Flow with every zone closed shuts the main valve, and it stays shut until I reset it.
6. When a zone bursts or blocks, I'm told which one, with the number that its reset needs, and a sound zone isn't blamed. There are two limits. One failed test is enough, so a leak in just that minute blames a sound zone. And two faults can cancel at the meter, with no warning: a blocked zone can pass its test while the main leaks, or be counted as watered while a burst one runs beside it.
7. Nobody without the token can see or change my garden.
8. A held zone never opens, for a run or a test, until its hold ends or I change it, even through a restart.
9. No order takes effect twice, or undoes a later one.
10. No order overloads the tap, cuts a soak, waters outside the hours, or turns on what's shut off.
11. The `tap` figure that I set stays in force until I change it, even through a restart.
12. A zone that I've reset is never shut off on a reading from before the reset.
13. The server never starts with a token that no request could carry.

## Other rules
- A zone is thirsty once its soil is under 40 to 60% full, by its plants, and is then watered until it's full. `keep` replaces that level from the next minute.
- A run is as long as it can be without runoff or overfilling the soil, and at most 30 minutes. A soak is at least 10. A zone that would run off within a minute, or that needs more than the garden file's tap, is refused at startup.
- A new garden starts at 00:00 on day 1, with a soak for every zone.
- The zone whose last turn ended longest ago goes first, however dry the others are. Another goes ahead only with a run that ends no later than the last of those under way. At most one zone opens in a minute.
- A run or a test is a turn. But a run that starts too late to finish within the hours keeps its zone's place in line, even if `tap` or a hold ends it first, though not twice in a row.
- Rain stops runs and tests from the end of its first minute until it's over. A zone then goes on soaking until its puddle is gone.
- The meter may be 0.5 L/min out while zones are open. With all of them closed, any flow is a leak.
- Water from a minute that the meter disagreed with isn't added to any zone's moisture.
- A test lasts a minute, with every other zone closed. A zone that's suspected or reset is tested ahead of everything else, and once it's ready no new run starts. Its test waits for the hours, for its soak, and for runs that began while it soaked. So if the hours are short, or a fault shows as they end, the verdict can come the next night.
- A zone that's reset is tested alone before it's watered again. Only a test that ends after the reset counts, so one that has just failed is dropped, and redone after a soak. A leak in that minute still shuts the main. Resetting what isn't shut off does nothing, and succeeds, whatever alert it names.
- A blocked zone isn't watered until it passes a test. It's due for another 12 hours after its last, once the zones that have gone longer without a turn have had theirs. There's no new alert if it's still blocked.
- Runs don't wait for a blocked zone's retest, unless the hours last all day. The zone keeps its place, and is retested when it's first in line with every zone closed, as they are when the hours begin. In all-day hours, no new run starts once it's first in line.
- A stuck valve is reported as a leak in the main, since closing zones can't tell the two apart.
- A zone under 15% moist is reported as dry, and not again until it has recovered to its plants' level, whatever `keep` says.
- A zone that's owed minutes wants water even if it isn't thirsty, and takes its ordinary turn. Unless it's thirsty, no run begins that's longer than what's owed. A `water` order never shortens a run under way.
- Each minute of a run that the meter agrees with pays one that's owed, even if the run began before the order. Tests pay nothing.
- A `water` order waits through holds and faults. It ends, with a `watered` alert, in the first minute that leaves it paid, or leaves no room in the soil for another minute's water, even if rain filled it. Replacing or cancelling it raises no alert.
- A burst or blocked zone refuses `water`, except for 0.
- A hold closes an open zone at once, and its soak starts then. A test that it interrupts has no verdict, and is redone later: a suspect's once it has soaked and its hold is over, and a blocked zone's after 12 hours. One whose minute is over keeps its verdict.
- A held zone, even a suspect, keeps nobody waiting. It can still be reset or reported dry, and a leak still shuts the main.
- Under a lower `tap`, the zones earlier in the garden file get the room: each open zone stays open if it fits beside those that stayed before it. For one that closes, its turn, its soak and any test go as if a hold had closed it.
- A zone that needs more than the `tap` figure is neither watered nor tested, so its verdict waits too. Even as a suspect it keeps nobody waiting, and it keeps its place in line. It can still be reset, given orders or reported dry. `status` says what it needs, even if it's idle or shut off, but no alert does.
- `tap` changes only what the controller asks for. `plan`, the check of the garden file at startup, and the simulated pipes and meter go by the file's figure.
- An order with the wrong number is refused for that, ahead of any other reason. A refused order changes nothing and uses no number. One that's malformed or out of range isn't a command.
- The latest 10,000 alerts are kept, and 1,000 sitters can watch at once. A restart ends every watch. `alerts` and `watch` refuse a number that hasn't been reached.
- An alert is sent, and a command confirmed, only once it's saved. Simulated time stands still while the server is down or can't save.
- The token is 16 to 256 bytes of UTF-8 with no spaces, and whoever has it may use every command.
- The server won't start on data that was saved for another garden file, even if only the hours differ, and `--seed` only applies to new data. Data from before there were orders opens with none, and data from before `tap` with no `tap` in force.
