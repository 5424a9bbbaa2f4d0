# Notes

## Open questions
SPEC.md is a brief, so these were decided here. The owner may want them otherwise.
- **Which protocol?** None is named, so it's a line protocol of our own, and not a maker's or IFSF. The register and the tests have a port each.
- **Do lifetime totals outlive the process?** Yes. Everything is saved, and a restart acts like a power cut. A test that wants a new forecourt uses a new data folder.
- **What's the tolerance?** A blend's high-octane fuel stays within 25 mL of its exact share all through the sale, which is 0.1% of a 25 L fill. For a sale of a few spoonfuls that's a large part.
- **What if a pipe loses its pressure just short of the limit?** The blend lands on its other fuel if that stays within tolerance, and is stopped otherwise. So a blend of up to 75 mL may be all of one fuel.
- **Who is idle?** A pump whose nozzle is hung up. An unused authorization or an uncollected sale doesn't hold up a leak test, since either can be forgotten for hours. But one nozzle that's left up puts off every test, so a leak goes unfound, or a mended pipe stays shut. A time limit on an unused nozzle would end that.
- **What follows a failed leak test?** The pipe is shut, and the grades that need it are off sale until it passes one.
- **What about a pipe that's too weak to test?** Under 100 kPa it keeps its last verdict, so it may go on selling with any leak. It could be taken off sale instead.
- **What if the reply to a `COLLECT` is lost?** The sale is gone, and a repeat gets `ERR collected`, so a register has to record it from the poll first. A pump could instead keep its last sale and return it again.
- **Does an unused authorization expire?** No, and a hang-up doesn't end it. So whoever comes next gets a prepayment that was left behind, unless the register sends `STOP`.

## Rules that must always hold
1. I'm never charged more than was authorized, and if I keep squeezing I land on exactly that amount.
2. I pay the price that was posted when my fuel began to flow, for the fuel that I got.
3. A finished sale waits, unchanged, until the register collects it. It's collected once, and the pump sells nothing meanwhile.
4. The sales add up exactly to the lifetime totals, even across a crash.
5. I never get a blend that's out of tolerance. The pump stops first.
6. Trouble with one fuel or one blend leaves the other grades on sale.
7. A leak test never runs while anyone has a nozzle up, and a pipe that failed one gives no fuel.

## Other rules
- After a sale ends, its nozzle gives nothing until it's hung up and lifted again, even if the pump has been authorized anew.
- Hanging up before any fuel has flowed keeps the authorization, so the customer can choose another grade. An unused one leaves no sale.
- A customer may choose a grade that's off sale, and the pump may be authorized. Nothing flows until the grade is back.
- A pipe with no pressure (under 3 kPa) doesn't take a grade off sale. The grade that's all that fuel just doesn't flow. A blend drifts on its other fuel until it's stopped or reaches its limit. If neither pipe has pressure, it waits.
- Half a cent rounds up, and a prepaid amount buys its volume to the nearest millilitre.
- When a tank runs dry, the pumps with the lowest addresses get its last fuel.
- Each pipe is tested once in each idle spell, and again 10 s after the rig changes its stock, pressure or leak. It isn't tested if its tank is empty or its pump gives under 100 kPa, and then it keeps its last verdict.
- A leak drains the tank only while a customer is drawing that fuel, or trying to from a pipe with no pressure.
- The pressure that `TANK` reports is that of the latest tick.
- While the disk refuses to be written, time stands still and polls are still answered.
- If the disk is only slow, or the server is paused, the real clock makes up the time afterwards. A command waits for that, so it takes effect between its request and its reply. A poll doesn't wait, and shows what's saved.
- A connection is closed, with no message, after an hour of silence, a minute's pause within a line, or a line of over 256 bytes.
