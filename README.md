# Garden watering controller
A simulated sprinkler controller, which a plant sitter talks to over UDP. It follows each zone's moisture through made-up weather, and in the permitted hours the zones take turns at one tap, in short runs with a soak between them. When its one meter disagrees with the open zones, it tests them one at a time and reports the culprit.

## Try it
Build it with `stet build`. Then, in bash:

    export GARDEN_TOKEN=a-long-secret-of-your-own
    tmp/main --listen 127.0.0.1:9000 --garden garden.json --speed 0 &
    sleep 1
    exec 3<> /dev/udp/127.0.0.1/9000
    ask() { printf %s "$GARDEN_TOKEN t $*" >&3; timeout 5 dd bs=64k count=1 status=none <&3; }

    ask skip 1 22:10
    ask pipe roses burst
    ask skip 1 23:00
    ask alerts 0

The last reply is:

    t ok
    1 day 1 22:11 mismatch lawn roses: 28.9 L/min, not 20
    2 day 1 22:37 burst roses: 14.9 L/min alone, not 6, off until reset
    3 day 1 22:47 passed lawn: back in service

`ask status` shows the others being watered. To put the roses back in service, `ask pipe roses sound` and `ask reset roses 2`.

`--speed` is the simulated minutes in a second (1 by default), and `--seed` chooses the weather. The simulation is saved in `--data` (./data by default), and carries on from there after a restart. One server plays one garden.

## Commands
A request is one datagram of up to 512 bytes, `TOKEN TAG COMMAND`. The reply begins `TAG ok` or `TAG error REASON`, where the tag is any word you like. If no reply comes, send the request again, which is always safe. A datagram without the token gets no reply. The token isn't encrypted, so use a VPN to reach the server from elsewhere.

| Command | What it does |
|-|-|
| `status` | Shows the time, the weather, the meter, the main valve, and each zone's moisture and activity |
| `plan` | Shows the garden, with each zone's run and soak |
| `alerts N` | Lists up to 8 alerts after number N, and then `more after M` if there are more. Begin with 0 |
| `watch N` | Acknowledges the alerts up to N. For five minutes, later ones are sent to you every two seconds, under the line `* alerts`. Send it again to acknowledge those, or to keep watching |
| `reset ZONE N`, `reset main N` | Puts back in service what alert N shut off |
| `pipe ZONE sound\|burst\|blocked\|stuck` | Mends or breaks a simulated zone. A stuck one's valve doesn't shut |
| `pipe main sound\|leaking` | The same for the main line |
| `skip DAY HH:MM` | Runs the simulation up to that time, at most 30 days ahead |

An alert is a `mismatch`, `burst`, `blocked`, `passed`, `leak`, `dry` or `reset`.

## The garden file
garden.json is a sample. `tap_flow` and each zone's `flow` are in whole litres a minute, up to 1,000, and `area` is in square metres, up to 10,000. The `hours` may pass midnight, and last all day if both times are the same. There can be 64 zones, each with:

- `soil`: sand, loam or clay, which sets how fast water soaks in and how much is kept
- `slope`: flat, gentle or steep, which sets how deep a puddle can get before it runs off
- `plants`: grass, flowers, vegetables or shrubs, which sets the roots' depth and thirst

## What's proved
For every garden, and whatever the meter and the weather do:

- The open zones never ask for more than the tap can supply.
- Every zone gets its full soak between runs, tests included. Rain aside, a soak is long enough for a whole run's water to soak in.
- No zone is open outside the permitted hours, or while the main valve is shut.
- A zone that's found to be burst stays off until a reset names its alert.
- Flow with every zone closed shuts the main valve, nothing else does, and it stays shut until a reset names its alert.
- If the meter is over half a litre a minute out, every zone closes.
- A zone is called burst or blocked only if the meter was out in that direction while it was open alone, and then stood still with every zone closed.

These don't say that anything ever gets watered or found. That's only tested, as are the moisture and the weather, the length of runs, the simulated pipes, the alerts and their delivery, the token, and what survives a crash or a failing disk. The tests run generated gardens through faults under a referee, and the real server on a simulated network and disk. test/run.py runs the built server at its largest sizes.

## The code
In src/, controller.stet decides each minute and has the claims, with zone, schedule, ground, meter and plan beneath it. garden.stet joins it to the made-up weather and plumbing, and state.stet saves that with the alerts. serve.stet takes the datagrams, with protocol, commands, report and watchers.
