# Reviews

## 2027-01-09, of c5aa8bb
**No bug was found.**

### What was tried, on the built server
- The ticket's eight cases, and odd requests: CRLF, tabs, leading zeros, huge numbers, lines of 256 and 257 bytes, a line cut off by a hang-up, and HTTP.
- 60,000 random steps with terms, new limits within a cent of the charge, price changes, bad pipes and restarts, checked against a separate account of the charges and totals.
- 31 customers surging at every tick beside a blend, 250 forecourts with weak pipes, and 500 tanks running dry. No blend failed on healthy pipes, and no sale stalled while its fuel could flow.
- 16 registers racing `LIMIT` and `COLLECT` in real time, 30 kills amid a stream of `LIMIT`s, a paused server, and a disk that refused writes and then recovered.
- Data that was cut short, damaged, replaced in use, reached through a link or opened twice.
- An hour of 32 pumps in one `ADVANCE` (0.1 s), and 60,000 saved ticks, over which the memory and the data folder didn't grow.

### For the owner to decide
Each was seen, and could hurt a user. The first eight are deliberate, and are in README.md or NOTES.md. "Start" means `LIFT 87` and `SQUEEZE 3`.

1. **A refused `LIMIT` leaves the sale running to its old limit.** After `1 AUTH 5000`, start and `* ADVANCE 10000`, the poll shows `amount=1054`. `1 LIMIT 1000` gets `ERR exceeded`, and so does `1 LIMIT 1054`. Unless the register sends `STOP`, the sale ends at $50, when the bank allowed $10. Should the pump stop by itself, and should the polled amount be accepted?
2. **A lost reply to `COLLECT` loses the sale's record.** Send `1 COLLECT 1` and drop the connection. A repeat gets `ERR collected`, and only the totals still show the sale. Should a repeat return it again?
3. **An unused prepayment goes to whoever comes next.** An hour after `2 AUTH 5000` and a hang-up, another customer got the $50. `expires=` prevents that, but stands still while the server is down. Should there be a default expiry?
4. **One nozzle that's left up puts off every leak test.** With one up for an hour, a pipe leaking 100 L a minute stayed on sale, and a mended one stayed shut. Should an unused nozzle count as idle after a while?
5. **A pipe under 100 kPa sells with any leak.** At 99 kPa, with that leak, it still showed `verdict=passed` after an idle hour. A sale of 12.5 L then took 87.5 L from the tank. Should it be shut, or show `untested`?
6. **A pipe with no pressure stays on sale.** After `* PRESSURE high 0`, `GRADES` says `93=ok`, and a customer for 93 gets nothing. With that leak, an hour of their squeezing lost 6,000 L.
7. **A very small blend may not be blended.** With that dead pipe, `1 AUTH 5000 preset=75` for 89 sold 75 mL of plain 87 at 89's price, and ended with `preset`.
8. **There's no sign-in.** Anyone who can reach the register's port can authorize fuel, set prices and collect sales.
9. **`LIMIT` doesn't name its sale,** as the ticket has it. So a late or repeated one changes the next customer's: after a `COLLECT` and a new `1 AUTH 300`, `1 LIMIT 9000` is accepted. Should it take a sale's number, as `COLLECT` does?
10. **After a crash, a data file that's been cut short opens with older totals.** After 20 sales and a kill, half of `state.1` was cut off, and the server started with `sales=10`. It logs a warning only if the cut is inside a record. After a clean stop, the same cut is refused with exit code 4. This is the store's behaviour, and takes damage from outside, such as a partial copy.

## 2027-01-09, of a68f65b
A second review of the same code, which looked where the first didn't. **One bug was found.** It takes a failing disk and then a restart.

### The bug: a command that got `ERR down`, and that polls showed as not done, takes effect at the next restart
**Input.** Start a new forecourt, with either clock. Make the disk fail, so that a write goes through but syncing and truncating don't:

    strace -f -o /dev/null -p PID -e inject=fdatasync,ftruncate:error=EIO

Send one of the commands below, and poll. While the disk is still failing, stop the server, by SIGTERM or a kill. Start it again on a healthy disk, and poll again.

| Before the disk fails | Gets `1 ERR down` | Polls, at once and 5 s later | The poll after the restart |
|-|-|-|-|
| Nothing | `1 AUTH 5000` | `idle` | `authorized … limit=5000`, and the next customer got $50 of fuel |
| `1 AUTH 1000` | `1 LIMIT 5000` | `authorized … limit=1000` | `authorized … limit=5000` |
| A finished sale of $10 | `1 COLLECT 1` | `finished … sale=1` | `idle`, and `1 COLLECT 1` gets `ERR collected`, though no `COLLECT` ever returned the sale |

**The right answer.** The polls before and after the restart should agree. README.md says "After `ERR down` … poll to see what happened", and that a restart keeps everything but a running sale. NOTES.md says that a poll "shows what's saved". README.md does allow that the change may have been saved, but not that the poll hides it.

**What it did.** The polls answered `OK` with the old state, and the restart brought in the change. So a register that follows README.md hands the $50 back, and the pump later gives that fuel away. Before the stop, the log says that a change "may or may not have been saved", but not which. SIGTERM gives exit code 0, and the restart logs nothing about it.

It didn't happen when only the sync failed, or when the disk recovered before the stop.

### What else was tried, on the built server
- Failed syncs with a second caller waiting behind them, and 832 sales at 32 pumps in real time with one sync in 23 failing. The totals and the tanks added up after a kill.
- Syncs of 0.3 s and 3 s with 300 callers, and of 12 s with 20. No command failed, and the clock lost no time.
- 80 random forecourts saved by four earlier builds, the first release among them, after a stop or a kill. Each read the same in today's build. Builds from before terms refuse today's data, and leave it whole.
- A data folder that held other files, lacked one of its own, or was moved or removed in use. One port for both listeners, a port that's taken, IPv6 and bad options.
- A `COLLECT` just ahead of a line that closes the connection, 40,000 requests sent together, a client that never reads, 800 callers with 256 file descriptors, and 80 `ADVANCE`s of an hour at once.
- 150 tanks running dry amid surges, where each blend ended with `supply`. A separate model of the blender, run on 4 million forecourts, found no stall or wrongly stopped blend to try on the server.

### For the owner to decide
The ten cases above still stand. This one was seen too.

11. **`STOP` doesn't name its sale either** (see 9). After `1 COLLECT 1`, a new `1 AUTH 3000` and a second of fuel, a late or repeated `1 STOP` ended the next customer's fill at $1.05. Should it take a sale's number?
