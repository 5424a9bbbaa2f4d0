# Notes

## Open questions
- **Should a poll wait for a change that's still being saved?** Rule 11 is taken to cover the changes whose save has ended, well or badly, since a poll doesn't wait for a slow disk. So a register that gives up on a reply, and polls on a new connection, can see `idle` just before its `AUTH` takes effect or falls into doubt. To close that gap, polls would have to be as slow as the disk.

## Rules that must always hold
1. I'm never charged more than was authorized, by the `AUTH` or the latest `LIMIT` that was accepted. If I keep squeezing I land on exactly that amount, or on exactly my preset if that comes first.
2. I pay the price that was posted when my fuel began to flow, less my own discount and nobody else's, for the fuel that I got.
3. A finished sale waits, unchanged, until the register collects it. It's collected once, and the pump sells nothing meanwhile.
4. The sales add up exactly to the lifetime totals, even across a crash, and whatever the disk does.
5. I never get a blend that's out of tolerance. The pump stops first.
6. Trouble with one fuel or one blend leaves the other grades on sale.
7. A leak test never runs while anyone has a nozzle up, and a pipe that failed one gives no fuel.
8. I never get fuel outside my authorization's terms: none past its preset, none of a grade that it bars, and none if it has expired.
9. A fill whose limit was changed is still one sale at one price, and is counted once in the totals.
10. A limit changes only when the register sends `LIMIT` to that pump.
11. Once a poll has answered `OK`, no restart brings in an earlier change that it showed as not done, or takes back one that it showed as done.

## Other rules
- The protocol is a line protocol of our own, and not a maker's or IFSF. The register and the tests have a port each.
- Lifetime totals outlive the process. Everything is saved, and a restart acts like a power cut.
- The tolerance is 25 mL of high-octane fuel, all through the sale and under any terms. That's 0.1% of a 25 L fill, and a large part of a few spoonfuls.
- If a pipe loses its pressure just short of the limit or the preset, a blend lands on its other fuel if that stays within tolerance, and is stopped otherwise. So a blend of up to 75 mL may be all of one fuel.
- A pump is idle when its nozzle is hung up. An unused authorization or an uncollected sale doesn't hold up a leak test. One nozzle that's left up puts off every test, with no time limit, so a leak goes unfound or a mended pipe stays shut.
- A pipe that fails a leak test is shut, and the grades that need it are off sale until it passes one.
- A pipe under 100 kPa keeps its last verdict, so it may go on selling with any leak.
- If the reply to a `COLLECT` is lost, the sale is gone, and a repeat gets `ERR collected`.
- An unused authorization expires only if it was given `expires=`. Otherwise whoever comes next gets it, unless the register sends `STOP`.
- An expiry counts the forecourt's ticks of 100 ms. It runs on whatever keeps the fuel from flowing, such as a barred grade, a grade that's off sale or a dead pipe. It stands still while the server is down or can't save. With the real clock, the first tick may come at once, so it can fall up to 100 ms early.
- A term's name is in lower case, and its numbers are written like any other argument's: digits alone, with leading zeros allowed.
- `grades=` is shown whenever it was given, even if it names all four.
- A new limit that the sale has already passed is refused with `ERR exceeded`, and the sale runs on under its old limit until the register sends `STOP`.
- That's judged by the millilitre. So a limit that's equal to the polled `amount=` is refused if the amount was rounded down and the fuel is past where a sale for that amount lands.
- A new limit that buys just the fuel that a sale already has ends it at once with `limit`, even if the trigger is released.
- A new limit may be as near as the register likes. The flow drops at the next tick to what it would be that near, with no taper before it.
- After a sale ends, its nozzle gives nothing until it's hung up and lifted again, even if the pump has been authorized anew.
- Hanging up before any fuel has flowed keeps the authorization, so the customer can choose another grade. An unused one leaves no sale.
- A customer may choose a grade that's off sale, and the pump may be authorized. Nothing flows until the grade is back.
- A pipe with no pressure (under 3 kPa) doesn't take a grade off sale. The grade that's all that fuel just doesn't flow. A blend drifts on its other fuel until it's stopped or reaches its limit. If neither pipe has pressure, it waits.
- Half a cent rounds up, and a prepaid amount buys its volume to the nearest millilitre.
- When a tank runs dry, the pumps with the lowest addresses get its last fuel.
- Each pipe is tested once in each idle spell, and again 10 s after the rig changes its stock, pressure or leak. It isn't tested if its tank is empty or its pump gives under 100 kPa, and then it keeps its last verdict.
- A leak drains the tank only while a customer is drawing that fuel, or trying to from a pipe with no pressure.
- The pressure that `TANK` reports is that of the latest tick.
- While the disk refuses to be written, time stands still. Queries are still answered, unless a change is in doubt.
- A query with a bad address or argument gets that refusal, even while a change is in doubt.
- If the disk is only slow, or the server is paused, the real clock makes up the time afterwards. A command waits for that, so it takes effect between its request and its reply. A poll doesn't wait, and shows what's saved.
- A connection is closed, with no message, after an hour of silence, a minute's pause within a line, or a line of over 256 bytes.
