# Notes

## Open questions
SPEC.md is a brief, so these were decided here. The owner may want them otherwise.
- **Which protocol?** None is named, so it's a line protocol of our own, and not a maker's or IFSF. The register and the tests have a port each.
- **Do lifetime totals outlive the process?** Yes. Everything is saved, and a restart acts like a power cut. A test that wants a new forecourt uses a new data folder.
- **What's the tolerance?** A blend's high-octane fuel stays within 25 mL of its exact share all through the sale, which is 0.1% of a 25 L fill. For a sale of a few spoonfuls that's a large part.
- **Who is idle?** A pump whose nozzle is hung up. An unused authorization or an uncollected sale doesn't hold up a leak test, since either can be forgotten for hours.
- **What follows a failed leak test?** The pipe is shut, and the grades that need it are off sale until it passes one.

## Rules that must always hold
1. I'm never charged more than was authorized, and if I keep squeezing I land on exactly that amount.
2. I pay the price that was posted when my fuel began to flow, for the fuel that I got.
3. A finished sale waits, unchanged, until the register collects it. It's collected once, and the pump sells nothing meanwhile.
4. The sales add up exactly to the lifetime totals, even across a crash.
5. I never get a blend that's out of tolerance. The pump stops first.
6. Trouble with one fuel or one blend leaves the other grades on sale.
7. A leak test never runs while anyone has a nozzle up, and a pipe that failed one gives no fuel.
