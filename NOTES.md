# Notes

## Rules that must always hold
1. I'm never charged more than was authorized, by the `AUTH` or the latest `LIMIT` that was accepted. If I keep squeezing I land on exactly that amount, or on exactly my preset if that comes first.
2. I pay the price that was posted when my fuel began to flow, less my own discount and nobody else's, for the fuel that I got.
3. I never get fuel outside my authorization's terms: none past its preset, none of a grade that it bars, and none if it has expired.
4. A limit changes only when the register sends `LIMIT` to that pump, and the fill is still one sale at one price.
5. A finished sale waits, unchanged, until the register collects it. It's collected once, and the pump sells nothing meanwhile.
6. The sales add up exactly to the lifetime totals, each counted once, even across a crash, and whatever the disk does.
7. I never get a blend that's out of tolerance. The pump stops first.
8. Trouble with one fuel or one blend leaves the other grades on sale.
9. A leak test never runs while anyone has a nozzle up, and a pipe that failed one gives no fuel.
10. Once a poll has answered `OK`, no restart brings in an earlier change that it showed as not done, or takes back one that it showed as done. A change counts as earlier once its save has ended, well or badly.

## Other rules
SPEC.md and README.md give the rest.

**Requests**
- Spaces or tabs separate the words, and a term's name is in lower case. Every number is digits alone, with leading zeros allowed, and a reply repeats the address as it was sent.
- A request with both a bad argument and a bad address gets `ERR args`, except that `STOCK`, `PRESSURE`, `LEAK` and `ADVANCE` get `ERR address`. A query gets those refusals even while a change is in doubt.
- A connection is closed, with no message, after an hour of silence, a minute's pause within a line, or a line of over 256 bytes.

**Authorizations and sales**
- An unused authorization outlasts a hang-up, so whoever comes next gets it, unless it expires or the register sends `STOP`. It leaves no sale.
- An expiry runs on whatever keeps the fuel from flowing, such as a barred grade, a grade that's off sale or a dead pipe. It counts ticks of 100 ms, and with the real clock the first may come at once, so it can fall up to 100 ms early.
- After a sale ends, its nozzle gives nothing and shows no grade until it's hung up and lifted again, even if the pump has been authorized anew.
- Half a cent rounds up, and a prepaid amount buys its volume to the nearest millilitre.

**Grades, tanks and pipes**
- A customer may choose a grade that's off sale, and the pump may be authorized. Nothing flows until the grade is back.
- If a grade is off sale for several reasons, `GRADES` gives `leak` before `empty`, and `empty` before `blend`.
- A pipe with no pressure (under 3 kPa) doesn't take a grade off sale. The grade that's all that fuel just doesn't flow. A blend drifts on its other fuel, and lands on its limit or preset if that's within tolerance, or else is stopped. If neither pipe has pressure, it waits.
- When a tank runs dry, the pumps with the lowest addresses get its last fuel.
- Only a nozzle that's up puts off a leak test, and an unused authorization or an uncollected sale doesn't. That has no time limit, so one nozzle that's left up can leave a leak unfound or a mended pipe shut.
- Each pipe is tested once in each idle spell, and again 10 s after the rig changes its stock, pressure or leak.
- A leak drains the tank only while a customer is drawing that fuel, or trying to from a pipe with no pressure.
- The pressure that `TANK` reports is that of the latest tick.

**Time**
- Time stands still while the server is down or the disk refuses to be written, so no fuel flows and no expiry runs.
- If the disk is only slow, or the server is paused, the real clock makes up the time afterwards. A command waits for that, so it takes effect between its request and its reply.
