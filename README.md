# Blending fuel pumps

This server simulates a filling station's pumps, so that you can develop and test its register without real ones. Its 32 pumps blend four grades (87, 89, 91 and 93 octane) from two shared tanks, `low` and `high`. They slow down to land on a prepaid amount, and hold each sale until it's collected. Your register talks to one TCP port, and your tests play the customers on another, the *rig*.

It's proved that no sale costs more than its limit, that a sale keeps its price, and that the sales add up exactly to the lifetime totals. It's only tested that the replies report them correctly, that the pumps blend well, and that the sales survive a crash. The last section has the details.

## Running it
This builds the server, and starts it on a new forecourt. It prints a line for each port once that's open.

    stet build
    tmp/main --listen 127.0.0.1:7000 --rig 127.0.0.1:7001 --clock manual --data "$(mktemp -d)"

This then sells $20 of 89 octane, from bash in another terminal. The comments show the replies.

    exec 3<>/dev/tcp/127.0.0.1/7000 4<>/dev/tcp/127.0.0.1/7001
    register() { echo "$1" >&3; read -r reply <&3; echo "$reply"; }
    rig() { echo "$1" >&4; read -r reply <&4; echo "$reply"; }

    rig '1 LIFT 89'         # 1 OK
    register '1 POLL'       # 1 OK calling nozzle=up grade=89
    register '1 AUTH 2000'  # 1 OK
    rig '1 SQUEEZE 3'       # 1 OK
    rig '* ADVANCE 30000'   # * OK
    rig '1 HANG'            # 1 OK
    register '1 COLLECT 1'  # 1 OK sale=1 grade=89 price=1699 limit=2000 volume=11772 amount=2000 low=7848 high=3924 end=limit
    register '1 TOTALS 89'  # 1 OK sales=1 volume=11772 amount=2000

With `--clock manual`, time passes only when the rig advances it, and without that it also passes by itself. Everything is saved in the folder that `--data` names, which is `data` by default. There's no sign-in, so listen only where you trust everyone.

The server exits with 0 when SIGTERM stops it. It exits with 2 for a bad option, 3 if another server is using the data, 4 if the data is damaged, and 1 for any other failure, such as a port that's taken.

## The protocol
The protocol is our own, and not a maker's or IFSF. A request is one line: an address, a command and its arguments. The address is a pump from 1 to 32 (`N` below), or `*` for the forecourt. Each gets one line in reply, in order, which is the address and then `OK …` or `ERR reason`. You may send several together, and each is answered before the next is begun. Volumes are in millilitres, amounts in cents, and prices in tenths of a cent a litre.

| The register sends | What it does |
|-|-|
| `N POLL` | Returns the pump's state, as below |
| `N AUTH cents [terms]` | Authorizes one sale, of 1 to 999999 cents, on any of the terms below. For pay-later, use a high limit |
| `N LIMIT cents` | Changes the limit of an unused authorization or a running sale, to 1 to 999999 cents, as below |
| `N STOP`, `* STOP` | Ends a running sale, or withdraws an unused authorization. Poll to see which |
| `N COLLECT number` | Returns that finished sale, and frees the pump |
| `N PRICE grade price`, `* PRICE …` | Posts a price, from 1 to 9999. A sale whose fuel has begun to flow keeps its own |
| `N PRICES` | Returns `87=1599 89=1699 91=1799 93=1899`, at first |
| `N GRADES` | Returns `87=ok 89=…`, with `leak`, `empty` or `blend` for a grade that's off sale |
| `N RESET`, `* RESET` | Puts failed blends back on sale |
| `N TOTALS grade` | Returns the lifetime `sales= volume= amount=`. A sale counts from when it finishes |
| `* TANK fuel` | Returns `stock= pressure= testing=yes\|no verdict=untested\|passed\|failed` |

### Terms and limits
An `AUTH` may have each of these terms once, in any order, as in `1 AUTH 5000 grades=87,89 expires=60`. They belong to that one authorization and its sale. A term that's unknown, repeated, malformed or out of range gets `ERR args`, even at a busy pump.

| Term | What it does |
|-|-|
| `preset=millilitres` | From 1 to 9999999. If that's less than the money buys, the sale lands on it and ends with `preset`. Otherwise it ends with `limit` |
| `grades=87,89` | One to four different grades. Any other gives no fuel, lowers no pressure and feeds no leak, and the customer can hang up and choose again. `GRADES` isn't affected |
| `discount=tenths` | From 1 to 9999. It comes off the price that's posted when fuel begins to flow, and never brings it under 1. The charge, the volume that the money buys and the totals go by that price |
| `expires=seconds` | From 1 to 3600. If no fuel has flowed in that much of the forecourt's time, the authorization is withdrawn and leaves no sale. Fuel in its last 100 ms is in time, and a sale that has begun never expires |

`LIMIT` gives the whole new limit, which may be higher than the old one, lower or the same. The sale slows down for it and lands on it as if it had been authorized for that, or on its preset if that now comes first. It's still one sale, with its number, price, discount and preset, and an unused authorization keeps its terms and the time that it has left. The new limit survives a restart, and ends with that authorization or sale. A bad amount gets `ERR args`, whatever the pump is doing.

| `LIMIT` is refused with | When |
|-|-|
| `ERR nosale` | The pump has no authorization and no sale |
| `ERR finished` | The pump holds a finished sale, so hand any extra cash back |
| `ERR exceeded` | The sale already has more fuel than that amount buys. **It runs on under its old limit,** so send `STOP` to end it. A cent more than it has cost by then is always enough, but that cost itself may not be, since it's rounded |

### Polls
A poll returns one of these. Sales are numbered from 1 at each pump.

    idle nozzle=up|down
    calling nozzle=up grade=
    authorized nozzle=up|down [grade=] limit= [preset=] [grades=] [discount=] [expires=]
    fueling nozzle=up sale= grade= price= limit= [preset=] [discount=] volume= amount= low= high=
    finished nozzle=up|down sale= … high= end=limit|preset|hangup|stop|blend|supply|power

A poll shows just the terms that were given. `grades=` is ascending, even if it names all four, and `expires=` is the seconds left, rounded up. In a sale, `price=` is what's charged, and `discount=` is what was really taken off, which may be 0.

### The rig
| The rig sends | What it does |
|-|-|
| `N LIFT grade`, `N HANG` | Lifts the nozzle and chooses a grade, or hangs it up |
| `N SQUEEZE notch`, `N RELEASE` | Works the trigger. Notches 1 to 3 give 13.2, 26.4 and 39.6 L/min |
| `* STOCK fuel millilitres` | Sets what's in a tank, up to 100,000 L. It starts with 20,000 L |
| `* PRESSURE fuel kilopascals` | Sets the strength of a tank's pump, from 0 to 400. It starts at 300 |
| `* LEAK fuel rate` | Makes a pipe leak up to 100000 mL a minute. 0 mends it |
| `* ADVANCE milliseconds` | Lets up to an hour pass at once, in multiples of 100 ms |

### Errors
The reasons for `ERR` are `args`, `address`, `busy` (the pump has an authorization or a sale), `collected`, `nosale`, `finished`, `exceeded`, `lifted` and `hung`, and none of those changes anything. It's safe to repeat a `COLLECT`, but the repeat gets `ERR collected` and not the sale, so record the sale from the poll first. A line that isn't a command of that port gets `? ERR unknown`, and the connection is closed.

**After `ERR down` (it couldn't save) or a lost reply, poll until the reply is `OK`** to see what happened. The change may go either way, but the first `OK` settles it, and no restart alters that. While the server can't tell whether a command or a tick of the clock was saved, every valid `POLL`, `PRICES`, `GRADES`, `TOTALS` and `TANK` gets `ERR down`, on every connection, which stays open. They're answered again within 5 seconds of the disk's recovery, with no other command needed. A disk that's only full or slow doesn't stop them.

Know these limits:
- `LIMIT` and `STOP` act on whatever the pump holds when they arrive, so a late or repeated one can reach the next customer.
- After a crash, data that something else has cut short may open with older totals.
- A poll doesn't wait for a command that's still being saved. If you give up on a reply while the disk is slow, that command may take effect after a poll on another connection.

## How the pumps behave
- **Blending.** Each customer lowers the pressure for the others. A pump makes up its ratio's error every 100 ms, and slows one fuel when the other can't keep up. If the high-octane fuel would stray over 25 mL from its share, the sale ends with `blend`, and that grade is off sale at that pump until a `RESET`. To see it, send `* PRESSURE high 0` during a sale of 89. The tolerance is the same under any terms, so a blend of up to 75 mL may be all of one fuel.
- **Landing.** The flow tapers over the last 1.3 L before the limit or the preset, and the last 120 mL come at 3.6 L/min. A `LIMIT` that's nearer than that cuts the taper short, and one that buys just the fuel so far ends the sale at once with `limit`, even if the trigger is released. The charge is rounded to the nearest cent.
- **Empty tanks.** Sales that need the fuel end with `supply`, and its grades are off sale until it's restocked.
- **Leaks.** Once every nozzle has been down for 10 s, each pipe is sealed for 6 s. A lifted nozzle cuts that short at once and starts the wait over, however briefly it's up. A leak of 190 mL a minute or more fails, which shuts the pipe until it passes a later test. A pipe whose tank is empty, or that's under 100 kPa, isn't tested and keeps its last verdict. So a weak pipe may go on selling with any leak.
- **Restarts.** A running sale ends with `power` and is held. Everything else is kept, including an authorization's terms and the time that it has left.

## What's proved, and what's only tested
The proofs are about the forecourt that's saved. They cover its money, its fuel and what each command may change, and tests cover the network, the clock and the disk around it. `stet prove` checks the proofs, and `stet test --scripts` runs the tests.

### Proved
- **Money.** A sale never costs more than its current limit, and one that ends with `limit` costs exactly that. Its price is the one posted as its first fuel flowed, less its own discount and never under 1. The charge is within half a cent of volume times price.
- **Totals.** A finished sale stays as it is until a `COLLECT` names it, and the pump can't be authorized meanwhile. The totals start at zero, grow by exactly each sale as it finishes, and move in no other way.
- **Terms.** A sale begins only under an authorization, which only `AUTH` makes, with just the limit and the terms that were sent. It never passes its preset, and isn't of a barred grade. Time withdraws an unused authorization exactly at its expiry.
- **New limits.** Only a `LIMIT` for that pump changes a limit, and the price, the terms and the fuel so far stay the same. A valid one is accepted exactly when the pump has an unused authorization, or a running sale with no more fuel than the new amount buys.
- **Commands.** A command leaves the pumps that it doesn't address as they were, and a refused one changes nothing. The register's valid commands are accepted if the pump is ready for them, and every accepted command takes effect. A restart ends each running sale where it was, and keeps the rest of each pump.
- **Flow.** A sale gains fuel only while its trigger is squeezed, and the last 120 mL before its limit or its preset come in doses of at most 6 mL. While the pressures hold steady, an authorized customer who is squeezing gets fuel or has their blend stopped, if their grade is on sale and either of its fuels has 3 kPa.
- **Grades.** A grade is off sale exactly when one of its own fuels is empty or has failed a leak test, or that pump has stopped that blend and hasn't been reset. A sale ends by itself only at its limit or its preset, or for such trouble with its own grade.
- **Tanks and leaks.** A tank falls by exactly what the sales gained and its leak lost, and otherwise changes only by `STOCK`. Leak tests keep the schedule above and never run while a nozzle is up. Only a whole test changes a verdict, it fails exactly the leaks of 190 mL a minute or more, and no sale gains fuel from a pipe that has failed.

The proofs begin with a request that's been split into words, and end with the forecourt that's handed to the store, which they trust to save a change whole or not at all. They don't cover `ERR down`. No change to the forecourt panics, unless a lifetime total or a sale's number overflows 64 bits. The exact rules are in src/commands.stet, src/changes.stet and src/pump_rules.stet.

### Checked as it runs
A blend is always within 25 mL of its recipe, and 87 and 93 have none of the other fuel, because each tick's fuel is checked before it's delivered. It's proved that a blend is stopped only if it would fail that check. Saved data is checked as it's read, so that no sale in it is over its limit or its preset, or out of tolerance.

### Only tested
- **The pumps.** The proofs would let a pump stop every blend, so only tests show that it holds one, on a quiet forecourt or a busy one. They also show that sales land or are stopped while the pressures change, that a dry tank ends them with `supply`, and that a blend which is off sale for one fuel gets none of the other.
- **The rates.** Tests check the flow of each notch and of a landing, how customers lower the pressure, and that a sale with a new limit flows as if it had been authorized for that.
- **The protocol.** Tests check how a line is split, which commands each port takes, and that the rig's valid ones are accepted. They check the numbers and the reasons in the replies, the limits on a connection and the exit codes.
- **Time and races.** Tests show that the real clock ticks on time, that a command takes effect between its request and its reply, and that racing registers each get a right answer.
- **Crashes and disks.** Tests show that the server applies a restart as it starts, and that sales, limits and totals survive crashes, power failures and a full disk. A crash loses the reply to at most one change on each connection. Queries are refused while a change is in doubt and answered once the disk recovers, and a restart keeps whatever they showed.
- **Old data.** A test opens data that was saved before authorizations had terms.
