# Reviews
Bugs 1, 3 and 4 have since been fixed. The owner kept the behavior in bug 2, and NOTES.md now gives it as the rule.

## 2027-01-09, at 82e2a75
Two bugs, both seen in the built server. Unless it says otherwise, each input starts on new data, with the sample garden, `--seed 1` and `--speed 0`.

### Bug 1: a reset just after a failed retest is undone, and the mended zone is blamed
    pipe lawn blocked
    skip 2 22:23        (alert 2 has called it blocked, and its retest ran at 22:22)
    pipe lawn sound
    reset lawn 2
    skip 4 00:00
    alerts 0

**Right:** the lawn is tested once it has soaked, passes, and is watered that night. README.md says that a reset leaves the zone waiting for a test, and rule 6 that a sound zone isn't blamed. With the mend and reset a minute earlier or later, it passes at 22:23 or 22:59.

**Seen:** the reset answers `ok`, and `status` says `waiting for a test`. A minute later, without having opened, the sound lawn is shut off again, on the reading from before it was mended:

    3 day 2 22:23 reset lawn
    4 day 2 22:24 blocked lawn: 2.9 L/min alone, not 14, off until it flows
    5 day 3 07:46 dry lawn: under 15% moist, and wilting
    6 day 3 22:18 passed lawn: back in service

It refuses `water` meanwhile. The sitter can't avoid that minute, since `status` says `blocked (alert 2)` throughout. If the retest showed a burst (add `skip 2 22:22` and `pipe lawn burst` after the first line), alert 4 is `burst lawn`, and the sound lawn is still off, at 0%, on day 9.

### Bug 2 (minor): a zone that `tap` closes near the end of the hours keeps its turn
The garden has `tap_flow` 10, hours 05:00 to 06:00, and zones `a` and `b`, each grass on flat loam, with area 200 and flow 10.

    hold main 2 05:10 1
    skip 2 05:45        (a ran until 05:40, and b has run since)
    tap 9 2             (closes b)
    skip 2 12:00
    tap auto 3
    skip 3 05:00
    status

**Right:** `a` is watering. NOTES.md says that a zone that `tap` closes has had its turn, and that the one whose last turn ended longest ago goes first. The hours didn't cut b's run short.

**Seen:** `a: 23% moist, waiting` and `b: 18% moist, watering for 30 min`. A zone that a hold closes does the same. The harm is only one run out of turn, so the owner may prefer to change the note.

### Gaps for the owner to decide
Each was tried, and could hurt a sitter.

- **A zone that's too large for the `tap` figure goes without, and nothing says why.** After `tap 3 1`, which answers `ok`, four of the five zones are at 0% by day 10. There are `dry` alerts, but `status` says only `waiting`.
- **Its fault is never named either.** After `pipe lawn burst`, `skip 1 22:05` and `tap 13 1`, there's a `mismatch lawn` but still no verdict on day 30, against rule 6.
- **An order can cost a blocked zone a night.** After `pipe lawn blocked`, `skip 2 22:22` and `pipe lawn sound`, sending `tap 13 1` and `tap auto 2` in the same minute calls off its retest. The mended lawn wilts, and passes at day 3 22:18.
- **A leak can hide a blockage,** which isn't among README.md's two limits. Send `pipe hedge blocked`, `water hedge 30 1`, `hold main 9 00:00 2`, `hold hedge 1 00:00 3`, `skip 1 22:00`, `pipe main leaking` and `skip 1 22:10`. The blocked hedge gets `passed hedge: back in service`, a minute before the main shuts.
- **Data that's replaced while in use isn't noticed.** With the folder moved away and a copy put in its place, `tap 12 2` answered `ok`, and was gone after a restart. The store may be all that could catch this.
- **Known already, and as the documents say:** a leak in just the minute of a test gets a sound zone called burst. With two-minute hours, a daily reset of an unmended zone stops all watering. A late `pipe` breaks a mended zone again. A change to just the hours needs new data, which forgets the shut-offs and orders. The token travels unencrypted.

### Tried, with nothing found
- The edges of `tap`'s figure and number, huge numbers and days, and the 30-day limit.
- 80 random gardens for 5,000 minutes each, with 6,600 repeated orders, faults, resets and restarts. A separate referee checked the tap, soaks, run lengths, hours, holds, shut-offs and verdicts each minute.
- Strangers, odd tokens and tags, empty datagrams, and ones of 512, 513 and 65,000 bytes.
- Ten sitters sending one number at once, kills during orders at full speed, and a second server on the same data.
- Store files that were cut, flipped, deleted or reached through a link, and data from before `tap`. Each either opened whole or was refused.
- Garden files that were cut, doubled, or had a repeated key or a zone called `auto`.
- 64 zones for 30 days (under 0.2 s, with or without `tap`), 63 of 64 zones blocked, and 13,000 alerts.

## 2027-01-09, a second review, at 1eee21f
Two more bugs, both seen in the built server. Bugs 1 and 2 are still open. Each input starts on new data, with `--seed 1` and `--speed 0`.

### Bug 3: in short hours, blocked zones make the sound ones wilt while the tap is nearly idle
The garden has `tap_flow` 36, hours 05:00 to 05:30, and six zones `a` to `f`, each grass on flat loam, with area 30 and flow 6. All six fit the tap at once.

    pipe b blocked
    pipe d blocked
    skip 12 05:15
    status
    skip 13 19:59
    status

**Right:** the four sound zones stay moist. Rule 4 says that the others go on being watered, however many are burst or blocked, and its one limit doesn't apply, since nothing is suspected or reset after day 3. The two retests need four minutes of the thirty. With `burst` for `blocked`, with no faults, or with `b` and `d` held from day 4, all four are watering at the first `status`, and are at 37% or more at the second.

**Seen:** the first `status` has `asking 6 of 36 L/min`. Only `c` is watered that night, and `a`, `e` and `f` are `waiting`. At the second, those three are at 0% and `c` is at 6%. All four have been reported dry since day 11, and it happens again on days 41 and 42, and on day 57.

One blocked zone can be enough. In the sample garden with hours 22:00 to 23:00, `pipe roses blocked` makes the bank wilt on day 13, which it doesn't with sound roses. With hours of two or eight hours, no sound zone in the sample garden wilted after day 5.

NOTES.md does say that no new run starts once a test is due, so the owner may prefer to make this a second limit on rule 4. Nothing tells the sitter that holding the blocked zones helps.

### Bug 4 (minor): with a token that isn't UTF-8, the server starts and never answers
Start it with `GARDEN_TOKEN=$'gartenschl\xfcssel-42'`, which is 18 bytes of Latin-1, and send that token with `t orders`.

**Right:** it answers, since NOTES.md allows any 16 to 256 bytes with no spaces. Or else it refuses to start, as for other tokens that a request couldn't carry.

**Seen:** it prints `listening`, and doesn't reply, whether the token is sent in Latin-1 or in UTF-8. It also starts with a token of just four `\xff` bytes. No other token that was tried got in.

### Gaps for the owner to decide
- **In short hours, a fault that shows as they begin is also named the next night.** NOTES.md says that only of one that shows as they end. In bug 3's garden, `pipe b burst` gives `mismatch a b` at day 2 05:02. The others then run until 05:30, so neither is tested, and the sound `a` loses its night.
- **A burst and a blockage that begin in the same minute can hide each other for a run.** The garden has `tap_flow` 23, hours 22:00 to 06:00, and grass on flat loam: `a` with area 60 and flow 15, and `b` with area 40 and flow 8. Send `skip 1 22:05`, `pipe a blocked`, `pipe b burst`, `water a 20 1` and `skip 2 06:00`. The blocked zone gets `watered a: 20 of 20 min`, and its moisture is overstated. Both faults are named by 23:03.

### Tried, with nothing found
- Rule 12: 120 random gardens, with 1,200 commands each, gave the same replies as the builds from before `tap` and from before orders.
- Data from those two builds and from the first that recorded its saved types, upgraded after a kill or a stop, about half of it during a run or a test. The seeds included 0 and both extremes.
- A disk that refuses writes and then recovers. The clock stood still, and nothing unsaved was confirmed, shown or sent.
- 40,000 saves of 64 zones, with the data and the memory each staying near 6 MB or less, and 200 skips of 30 days sent at once.
- A watch for its whole five minutes, beside 50 watchers whose sockets had closed.
- Tokens with accents and odd spaces, IPv6, a port in use, odd `--data` paths, a piped garden file, and one with a byte order mark or CRLF.
