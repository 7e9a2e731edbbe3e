# Garden watering controller
A simulated sprinkler controller, which a plant sitter talks to over UDP. It follows each zone's moisture through made-up weather, and in the permitted hours the zones take turns at one tap, in short runs with a soak between them. When its one meter disagrees with the open zones, it tests them one at a time and reports the culprit. The sitter can also give orders, to top a zone up, hold it closed, keep it wetter or turn the tap down.

## Try it
Build it with `stet build`. Then, in bash:

    export GARDEN_TOKEN=a-long-secret-of-your-own
    tmp/main --listen 127.0.0.1:9000 --garden garden.json --speed 0 &
    sleep 1
    exec 3<> /dev/udp/127.0.0.1/9000
    ask() { printf %s "$GARDEN_TOKEN t $*" >&3; timeout 5 dd bs=64k count=1 status=none <&3; }

    ask skip 1 22:10
    ask pipe roses burst
    ask skip 1 23:00
    ask alerts 0

The last reply is:

    t ok
    1 day 1 22:11 mismatch lawn roses: 28.9 L/min, not 20
    2 day 1 22:37 burst roses: 14.9 L/min alone, not 6, off until reset
    3 day 1 22:47 passed lawn: back in service

`ask status` shows the others being watered. To put the roses back in service, `ask pipe roses sound` and `ask reset roses 2`.

`--speed` is the simulated minutes in a second (1 by default), and `--seed` chooses the weather. The simulation is saved in `--data` (./data by default), and carries on from there after a restart. One server plays one garden.

## Commands
A request is one datagram of up to 512 bytes, `TOKEN TAG COMMAND`. The reply begins `TAG ok` or `TAG error REASON`, where the tag is any word you like. If no reply comes, send the request again. A repeat does no harm, except that a late copy of a `pipe` can undo a later one. A datagram without the token gets no reply. The server won't start unless the token is 16 to 256 bytes of UTF-8, with no spaces. It isn't encrypted, so use a VPN to reach the server from elsewhere.

| Command | What it does |
|-|-|
| `status` | Shows the time, the weather, the meter, the main valve, and each zone's moisture and activity |
| `plan` | Shows the garden, with each zone's run and soak |
| `alerts N` | Lists up to 8 alerts after number N, and then `more after M` if there are more. Begin with 0 |
| `watch N` | Acknowledges the alerts up to N. For five minutes, later ones are sent to you every two seconds, under the line `* alerts`. Send it again to acknowledge those, or to keep watching |
| `reset ZONE N`, `reset main N` | Puts back in service what alert N shut off |
| `water ZONE MINUTES N` | Owes the zone 0 to 600 minutes of water, in place of any owed before. 0 cancels |
| `hold ZONE DAY HH:MM N`, `hold main DAY HH:MM N` | Keeps the zone, or every zone, closed until that time, at most 30 days ahead. It replaces any earlier hold, so a time that has come releases it. A held zone's line in `status` ends `, held` |
| `keep ZONE PERCENT N` | Makes the zone thirsty under 20 to 95% moist, in place of its plants' level. `auto` for PERCENT restores theirs |
| `tap FLOW N` | Says that the tap now supplies FLOW whole litres a minute, from 1 up to the garden file's figure. `auto` for FLOW goes back to the file's. `status` shows the new figure, and `plan` still shows the file's |
| `orders` | Shows the latest order's number, any `tap` in force, as in `tap 16 L/min`, and what's in force for each zone, as in `lawn: owed 12 min, held until day 2 08:00, keep 90%` |
| `pipe ZONE sound\|burst\|blocked\|stuck` | Mends or breaks a simulated zone. A stuck one's valve doesn't shut |
| `pipe main sound\|leaking` | The same for the main line |
| `skip DAY HH:MM` | Runs the simulation up to that time, at most 30 days ahead |

`water`, `hold`, `keep` and `tap` are orders. An order's N has to be one more than the garden's latest, which starts at 0. A repeat of the latest order answers `ok` and changes nothing, and any other with the wrong N gets `the latest order is M`. Orders and their number survive a restart.

If the open zones ask for more than a new `tap` figure, those that don't fit close at once, and the ones that come first in the garden file get the room. A zone that needs more than the figure by itself is neither watered nor tested until the figure goes up, and the others carry on without it. Meanwhile its line in `status` gives its flow, after whatever it's doing, as in `lawn: 36% moist, waiting, needs 14 L/min, held`.

An alert is a `mismatch`, `burst`, `blocked`, `passed`, `leak`, `dry`, `reset` or `watered`. The last says that a `water` order is paid or the soil is full, as in `watered lawn: 12 of 20 min`.

## Limits
- One failed test is enough, so a leak in just that minute blames a sound zone.
- Two faults can cancel at the meter, and nothing warns of it. A blocked zone can pass its test if the main leaks in that minute, or be reported as watered while a burst one runs beside it.
- Suspects go first, so repeated resets can use up very short hours.
- Each retest of a blocked zone takes the whole tap for two minutes, at most once in 12 hours. The others still get their turns, but in hours that are barely long enough, or with many zones blocked, that can make them wilt. If the hours last all day, the tap is also left to clear for each retest, which takes up to 30 minutes. Holding a blocked zone puts its retests off.
- Unless the hours last all day, a retest waits until it's first in line with no run under way, so a mended zone can take a few nights to come back by itself. A reset gets it tested sooner.
- If the data folder is replaced while the server runs, the server doesn't notice. It goes on confirming orders, but they're lost at the next restart.

## The garden file
garden.json is a sample. `tap_flow` and each zone's `flow` are in whole litres a minute, up to 1,000, and `area` is in square metres, up to 10,000. The `hours` may pass midnight, and last all day if both times are the same. There can be 64 zones, each with:

- `soil`: sand, loam or clay, which sets how fast water soaks in and how much is kept
- `slope`: flat, gentle or steep, which sets how deep a puddle can get before it runs off
- `plants`: grass, flowers, vegetables or shrubs, which sets the roots' depth and thirst

## What's proved
These hold for every garden, whatever the meter and the weather do, and whatever is ordered. They share three gaps:

- Reading a command's words and the garden file is only tested. So is what each reply says, including whether it's `ok` or `error`.
- Working out a zone's moisture, its puddle and the room in its soil is only tested.
- It isn't proved that a reset opens and closes no zone, or that it drops none of the minutes that are owed.

**Watering**
- The open zones never ask for more than the tap can supply, even just after it's turned down.
- Every zone gets its full soak between runs, tests included, and no run is longer than `plan` says.
- No run or test begins whose water would run off, counting any rain that's still on the ground. Rain that starts during a run can still cause a minute's runoff.
- No zone is open outside the permitted hours, or while the main valve is shut.
- A run is cut short only by the hours, the rain, a meter that disagrees, a hold on its zone, or a `tap` that leaves no room for it.
- If a zone is ready as a minute begins, some zone is open, unless the hours, the rain, the meter or a shut main forbid it. A zone is ready if it wants water or a test, has soaked, isn't held, and fits the tap by itself.
- After an order or a reset, the next zone opens no sooner than the next minute.
- The ready zone that has gone longest without a turn is next. Another goes ahead only to be tested as a suspect, or with a run that ends no later than one under way. Unless the hours last all day, a blocked zone's place counts only while no run is under way.
- While a suspect is ready, only a suspect opens.
- If watering is allowed in a minute and no zone opens, each that's ready for water is waiting for a suspect, or for room at the tap for itself or a sound zone ahead of it. Only in all-day hours can it be waiting for a blocked zone's retest to begin.
- A run that starts too late to finish within the hours doesn't count as a turn, even if something else ends it first. That can't happen twice in a row.

Those are about each minute. It's only tested that they add up to a limit on how long a ready zone waits, for water or a retest, that sound zones stay moist beside blocked ones, and that no zone gets much more than twice the water of one like it. A zone that's too large for the `tap` figure waits without limit, for water or for a test.

**Faults**
- If the meter is over half a litre a minute out, every zone closes. The sound ones that were open become suspects, and no others do.
- A zone is called burst or blocked when, and only when, the meter was out in that direction during its test alone, and then stood still with every zone closed, unless it was reset in between.
- A suspect, blocked or reset zone goes back to work when, and only when, it's open alone and the meter agrees.
- Flow with every zone closed shuts the main valve, and nothing else does.
- Each of those changes raises an alert that names the zone or the main, and a shut-off's alert has the number that its reset needs. No alert calls a zone burst or blocked, or the main leaking, unless it's shut off under that number.

That the simulated pipes give such readings, and so that a broken zone is found and a sound one isn't blamed, is only tested. So are the alerts' wording and delivery, and the `dry` alert.

**Orders**
- A held zone is never open, for a run or a test. Only a new order changes a hold or a level, or adds to what's owed.
- An order without the next number changes nothing, and is refused unless it repeats the latest. So none takes effect twice, or undoes a later one. A refused order changes nothing and uses no number.
- A new order isn't confirmed unless it's in force for the zones that it names. It opens none, turns on nothing that's shut off, and changes no other zone, except that a `tap` may close some.
- A new `tap` isn't confirmed unless its figure is in force, and only another `tap` changes that figure. It's never above the garden file's.
- A `tap` closes only zones that wouldn't fit beside those that stay open. It calls off a test only if that's under way and doesn't fit.
- A hold calls off its zone's test if that's under way, and leaves the verdict of one that's over.
- A zone that's owed minutes waits for water like a thirsty one. Unless it's thirsty, no run begins that's longer than what's owed.
- Each minute of a run that the meter agrees with pays one that's owed, and nothing else does. The rest is dropped just when the soil has no room for another minute's water.
- After each minute, a zone that's under its level is thirsty, if its soil has room.

It's only tested that a good order is accepted, and that a zone doesn't get thirsty above its level. So are which zones get the room when a `tap` has to close some, the limit of 30 days, and the `watered` alert.

**Resets and saved data**
- A burst zone stays off, and a shut main stays shut, until a `reset` command names it and its alert. No other command, and no passing of time, turns either back on.
- Such a reset isn't confirmed unless it was carried out. It opens the main, or makes the zone a suspect, and resets nothing else.
- A zone that's been reset is shut off again only by a test that ends after the reset. No other zone's test is affected.
- No change replaces the garden, winds back its clock, forgets a zone's last run, or rewrites an alert. The latest 10,000 alerts are kept.

Each save also checks the rules on shut-offs and their alerts, on the orders' numbers and the `tap` figure, and on keeping the garden, its clock and its history. The proofs trust Stet's store, and what survives a crash or a failing disk is only tested.

**The token**
- A datagram whose first word doesn't have the token's SHA-256 hash runs no command, touches no saved data and gets no reply.
- Apart from replies, datagrams go only to an address that sent `watch` with the token.

That says nothing of timing. Reading the token's setting and accepting the right token are only tested.

## What's tested
Generated gardens run through faults and orders under a referee, who also counts what's owed and limits every zone's wait, with hours as short as a minute. The real server runs on a simulated network and disk, with strangers, sitters who act at once, power losses, and a generated sitter who knows only what the alerts say. Each saved rule is broken on purpose. test/run.py runs the built server at its largest sizes.

## The code
In src/, controller.stet decides each minute and has most of the claims, with zone, schedule, ground, meter and plan beneath it. garden.stet joins it to the made-up weather and plumbing, and state.stet saves that with the alerts, under the rules in saved_rules.stet. orders.stet has the sitter's orders and their numbering. serve.stet takes the datagrams, with protocol, commands, report and watchers. The claims in main.stet say which functions may reset, run a command or send.
