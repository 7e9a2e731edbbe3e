# Garden watering controller
This is a simulated sprinkler controller, for a plant sitter who looks after a garden from far away and needs to know when something has gone wrong. It's a server that the sitter talks to over UDP. It follows the moisture of each zone of the garden through made-up weather, waters the zones from one tap in the permitted hours, and finds a burst or blocked zone with a single meter.

- A **run** is one short spell of watering for one zone. The zones take turns, and several can run at once if the tap can supply them.
- A **soak** is the rest that a zone gets after each run, so that the water sinks in and doesn't run off.
- A **suspect** is a zone that was open when the meter disagreed with the expected flow. Every zone closes when that happens, and each suspect then gets a **test**, in which it's open alone for one minute.
- A zone that fails its test is **shut off**. A burst one stays off until the sitter resets it, and a blocked one is retested from time to time. Flow with every zone closed is a leak, which shuts off the main valve. The sitter is told of each by a numbered **alert**.
- An **order** is a numbered instruction from the sitter, to give a zone extra water, hold it closed, keep it wetter or turn the tap down.

## Try it
Run this in bash, from the top of the project. It builds and starts the server, bursts a pipe in the sample garden, and asks what the controller made of that.

    stet build
    export GARDEN_TOKEN=a-long-secret-of-your-own
    tmp/main --listen 127.0.0.1:9000 --garden garden.json --speed 0 &
    server=$!
    sleep 1
    exec 3<> /dev/udp/127.0.0.1/9000
    ask() { printf %s "$GARDEN_TOKEN t $*" >&3; timeout 5 dd bs=64k count=1 status=none <&3; }

    ask skip 1 22:10
    ask pipe roses burst
    ask skip 1 23:00
    ask alerts 0

As it starts, the server warns that it has no data yet and is creating some, and that it knows of no backup. Those warnings are expected. The last reply is:

    t ok
    1 day 1 22:11 mismatch lawn roses: 28.9 L/min, not 20
    2 day 1 22:37 burst roses: 14.9 L/min alone, not 6, off until reset
    3 day 1 22:47 passed lawn: back in service

The lawn and the roses both became suspects, and their tests showed that the roses had burst. `ask status` shows the other zones carrying on. To put the roses back in service, run `ask pipe roses sound` and then `ask reset roses 2`.

The simulation is saved in the folder that `--data` names, which is ./data by default, and it carries on from there after a restart. So the example gives those replies only on new data. To stop the server and start afresh, run this, and then the example again:

    kill $server; wait $server
    rm -r data

`--speed` is the number of simulated minutes in a second. It's 1 by default, and at 0 the clock moves only by `skip`. `--seed` chooses the weather. One server plays one garden.

## Commands
A request is one datagram of up to 512 bytes, `TOKEN TAG COMMAND`. The reply begins `TAG ok` or `TAG error REASON`, where the tag is any word you like. If no reply comes, send the request again. A repeat does no harm, except that a late copy of a `pipe` can undo a later one. A datagram without the token gets no reply. The server won't start unless the token is 16 to 256 bytes of UTF-8, with no spaces. It isn't encrypted, so use a VPN to reach the server from elsewhere.

| Command | What it does |
|-|-|
| `status` | Shows the time, the weather, the meter, the main valve, and each zone's moisture and activity |
| `plan` | Shows the garden, with each zone's run and soak |
| `alerts N` | Lists up to 8 alerts after number N, and then `more after M` if there are more. Begin with 0 |
| `watch N` | Acknowledges the alerts up to N. For five minutes, later ones are sent to you every two seconds, under the line `* alerts`. Send it again to acknowledge those, or to keep watching |
| `reset ZONE N`, `reset main N` | Turns back on what alert N shut off. A zone becomes a suspect, so it's tested before it's watered |
| `water ZONE MINUTES N` | Owes the zone 0 to 600 minutes of water, in place of any owed before. 0 cancels |
| `hold ZONE DAY HH:MM N`, `hold main DAY HH:MM N` | Keeps the zone, or every zone, closed until that time, at most 30 days ahead. It replaces any earlier hold, so a time that has come releases it. A held zone's line in `status` ends `, held` |
| `keep ZONE PERCENT N` | Has the zone watered whenever it's under PERCENT moist, from 20 to 95, in place of its plants' level. `auto` for PERCENT restores theirs |
| `tap FLOW N` | Says that the tap now supplies FLOW whole litres a minute, from 1 up to the garden file's figure. `auto` for FLOW goes back to the file's. `status` shows the new figure, and `plan` still shows the file's |
| `orders` | Shows the latest order's number, any `tap` in force, as in `tap 16 L/min`, and what's in force for each zone, as in `lawn: owed 12 min, held until day 2 08:00, keep 90%` |
| `pipe ZONE sound\|burst\|blocked\|stuck` | Mends or breaks a simulated zone. A stuck one's valve doesn't shut |
| `pipe main sound\|leaking` | The same for the main line |
| `skip DAY HH:MM` | Runs the simulation up to that time, at most 30 days ahead |

The orders are `water`, `hold`, `keep` and `tap`. An order's N has to be one more than the garden's latest, which starts at 0. A repeat of the latest order answers `ok` and changes nothing, and any other with the wrong N gets `the latest order is M`. Orders and their number survive a restart.

If the open zones ask for more than a new `tap` figure, those that don't fit close at once, and the ones that come first in the garden file get the room. A zone that needs more than the figure by itself is neither watered nor tested until the figure goes up, and the others carry on without it. Meanwhile its line in `status` gives its flow, after whatever it's doing, as in `lawn: 36% moist, waiting, needs 14 L/min, held`.

An alert is a `mismatch`, `burst`, `blocked`, `passed`, `leak`, `dry`, `reset` or `watered`. The last says that a `water` order is paid or the soil is full, as in `watered lawn: 12 of 20 min`.

## Limits
- One failed test is enough, so a leak in just that minute blames a sound zone.
- Two faults can cancel at the meter, and nothing warns of it. A blocked zone can pass its test if the main leaks in that minute, or be reported as watered while a burst one runs beside it.
- Suspects go first, so repeated resets can use up very short hours.
- Each retest of a blocked zone takes the whole tap for two minutes, at most once in 12 hours. The others still get their turns, but in hours that are barely long enough, or with many zones blocked, that can make them wilt. If the hours last all day, the tap is also left to clear for each retest, which takes up to 30 minutes. Holding a blocked zone puts its retests off.
- Unless the hours last all day, a retest waits until it's first in line with no run under way, so a mended zone can take a few nights to come back by itself. A reset gets it tested sooner.
- If the data folder is replaced while the server runs, the server doesn't notice. It goes on confirming orders, but they're lost at the next restart.

## The garden file
garden.json is a sample. `tap_flow` and each zone's `flow` are in whole litres a minute, up to 1,000, and `area` is in square metres, up to 10,000. The `hours` may pass midnight, and last all day if both times are the same. There can be 64 zones, each with:

- `soil`: sand, loam or clay, which sets how fast water soaks in and how much is kept
- `slope`: flat, gentle or steep, which sets how deep a puddle can get before it runs off
- `plants`: grass, flowers, vegetables or shrubs, which sets the roots' depth and thirst

## What's proved
A sitter can rely on these promises. They're proved for every garden, whatever the meter and the weather do, and whatever is ordered.

1. **The tap is never overloaded.** The open zones never ask for more than it can supply, even just after it's turned down.
2. **Every zone gets its full soak** between runs, tests included, and no run is longer than `plan` says.
3. **No zone is open when it mustn't be,** which is outside the permitted hours, while it's held, or while the main valve is shut.
4. **What's burst or leaking stays off.** Flow with every zone closed shuts the main valve. A shut main and a burst zone stay off until a `reset` names them and their alert.
5. **Nothing is shut off in silence.** Each shut-off raises an alert that names the zone or the main, and has the number that its reset needs.
6. **No order takes effect twice,** or undoes a later one, and a refused order changes nothing.
7. **Strangers get nothing.** A datagram whose first word doesn't have the token's SHA-256 hash runs no command, touches no saved data and gets no reply. Apart from replies, datagrams go only to an address that sent `watch` with the token.

The finer rules are proved too, and `stet prove --list-claims` lists them all. These are the main ones:

- If a zone is ready as a minute begins, some zone is open, unless the hours, the rain, the meter or a shut main forbid it. A zone is ready if it wants water or a test, has soaked, isn't held, and fits the tap by itself.
- The ready zone that has gone longest without a turn is next. Another goes ahead only to be tested as a suspect, or with a run that ends no later than one under way. Unless the hours last all day, a blocked zone's place counts only while no run is under way.
- A run is cut short only by the hours, the rain, a meter that disagrees, a hold on its zone, or a `tap` that leaves no room for it.
- No run or test begins whose water would run off, counting any rain that's still on the ground. Rain that starts during a run can still cause a minute's runoff.
- A zone is called burst or blocked just when the meter was out in that direction during its test, and then stood still with every zone closed, unless it was reset in between. A suspect, blocked or reset zone goes back to work just when it's open alone and the meter agrees.
- A new order isn't confirmed unless it's in force, and only another order changes a hold, a level or the `tap` figure.
- No change replaces the garden, winds back its clock or rewrites an alert.

## What's only tested
The proofs stop short of these, which are only tested:

- Reading a command's words, the garden file and the token's setting, and accepting the right token or a good order.
- What each reply says, including whether it's `ok` or `error`, the alerts' wording and delivery, and the `dry` and `watered` alerts.
- Working out a zone's moisture, its puddle and the room in its soil, and that a zone doesn't ask for water above its level.
- That the simulated pipes give telling readings, and so that a broken zone is found and a sound one isn't blamed.
- That the turns add up to a limit on how long a ready zone waits, that sound zones stay moist beside blocked ones, and that no zone gets much more than twice the water of one like it. A zone that's too large for the `tap` figure waits without limit.
- Which zones get the room when a `tap` has to close some, and the limit of 30 days.
- What survives a crash or a failing disk. The proofs trust Stet's store.

It also isn't proved that a reset opens and closes no zone, or that it drops none of the minutes that are owed. The proof about the token says nothing of timing.

The tests run generated gardens through faults and orders under a referee, who checks every minute against its own record. They also run the real server on a simulated network and disk, with strangers, sitters who act at once, and power losses. To run the proofs and the tests, use `stet prove` and `stet test --scripts`.

## The code
The program is in src/, and NOTES.md has the rules that it has to keep.

| Where | What's there |
|-|-|
| controller.stet | The controller, which decides each minute, and the claims on it |
| controller/ | Its parts, each with the code and the claims' terms for one subject: watering, turns, faults, resets and orders |
| schedule.stet | The choice of what opens next |
| zone, ground, meter, plan, calendar | One zone, the water in it, the meter, the garden file and simulated time |
| garden, weather, plumbing | The simulation, which joins the controller to the made-up weather and pipes |
| orders, alerts | The sitter's orders and their numbering, and the list of alerts |
| state, saved_rules | What's saved, and the rules that each save is checked against |
| serve, protocol, commands, refusal, report, watchers | Taking datagrams, carrying out commands, and wording and sending the replies and alerts |
| main.stet | Startup, and the claims on which functions may reset, run a command or send |

A module's tests are beside it, in a .tests file. main.tests starts and stops the real server, and scenes/ tests it with a file for each other subject, using the helpers in scenes/server.tests. garden.tests runs whole gardens under referee.tests, and samples.tests has the gardens that the tests share. test/run.py runs the built server at its largest sizes.
