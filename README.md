# Annealer

A glass studio often has more kilns than its electricity can heat at once. Annealer is a long-running command, called the worker here, that fires them all under one limit. It switches their heaters on in turns, and it makes a new firing wait if that firing could leave another load without the heat to cool slowly. It also makes sure that each load is annealed, which is the soak and slow cooling that keep glass from cracking.

## Before you fire real glass

**Each kiln needs its own over-temperature cutoff.** The worker can't switch off a heater that it can't reach, and it can't catch every wrong reading. Read the [known limits](#known-limits) too.

**Start the worker in one of these three ways,** since otherwise the system can freeze it with a heater on:
- Run it at the prompt, with no `&`. Ctrl-Z then changes nothing.
- Run a script in that way, and make its last line `exec tmp/main STUDIO`.
- Run a script, in any way, that begins with `trap '' TTIN TTOU`. Typing that line at the prompt isn't enough.

**Stopping safely takes hours,** so don't let a service manager kill the worker meanwhile.

## Try it

The demo has three pretend kilns that run about sixty times as fast as real ones. It takes four minutes, and one firing has to wait for power.

    stet build
    python3 demo/kilns.py demo/studio.json > tmp/kilns.log &
    tmp/main demo < demo/firings.jsonl
    kill $!

The worker prints a line for each event, such as these two, and tmp/kilns.log shows each kiln's temperature and heater.

    2027-01-06T05:41:29.000Z big: ramping to 520 C at 30000 C/h
    2027-01-06T05:41:29.000Z tall: waiting: it could starve another load of heat

## Run your own studio

### Describe the kilns

Put a studio.json like this one in a folder, and run `tmp/main FOLDER`. The worker keeps a lock file there, to stop a second worker from starting. Numbers are whole, temperatures are in °C, and rates are in °C an hour.

    {
      "limit_watts": 10000,
      "kilns": [
        {"name": "big", "watts": 6000, "heating": 600, "heat_loss": 30,
         "thermometer": "127.0.0.1:7301", "switch": "127.0.0.1:7302"}
      ]
    }

| Field | Meaning | Range |
|-|-|-|
| `limit_watts`, `watts` | These are the limit, and one heater's draw. | 1 to 10^9 |
| `heating` | This is how fast the kiln heats from cold, at full power. If in doubt, guess a little low. | 1 to 100,000 |
| `heat_loss` | This is how fast it cools with the heater off, for each 100° above the room. A kiln that loses 150° an hour at 520° has 30. If in doubt, guess a little high. | 1 to 5,000 |
| `room` | This is the room at its coldest. It's 20 if left out. | -100 to 2,000 |
| `turn_seconds` | Heaters are switched once in each turn of this length. It's 10 if left out, and should be ten times as long as a switch takes to answer. | 1 to 60 |

`heating` and `heat_loss` are the kiln's **figures**, and both should be within a quarter of the truth. Every example below is for this kiln.

Each kiln has its own thermometer and switch. Each exchange with one is a TCP connection with one line each way, and has 2 seconds. demo/kilns.py shows both devices.

| Device | Is sent | Answers |
|-|-|-|
| Thermometer | `READ` | The temperature, as in `516.25` |
| Switch | `ON 17` or `OFF 18` | Its state, and the highest number that it has seen, as in `OFF 18` |

A switch has to ignore an order whose number isn't above all that it has seen, so that a delayed `ON` can't undo an `OFF`. Numbers need 64 bits. Orders are repeated every turn, so a switch can also turn itself off when they stop.

### Ask for a firing

Once a kiln is loaded, send its request as one line of standard input. This one is a full fuse, which takes eight hours.

    {"kiln": "big", "safe_cooling": 83, "anneal": {"from": 482, "soak_minutes": 60, "to": 371, "cooling_below": 300}, "program": [{"rate": 222, "to": 677, "soak_minutes": 30}, {"rate": 333, "to": 804, "soak_minutes": 10}, {"rate": 9999, "to": 482, "soak_minutes": 60}, {"rate": 83, "to": 371}]}

Each segment of the `program` ramps `to` a temperature at a `rate`, and may then soak there. `safe_cooling` is the fastest that the glass may cool, and a segment that falls faster anywhere along its way is refused.

`anneal` is optional, and gives the glass's annealing range. With it, the load may cool at any rate above `from`, at `safe_cooling` down to `to`, and at `cooling_below` under that. `cooling_below` is `safe_cooling` if left out, and can't be less.

A load that gets as hot as `from` also **owes a soak** of `soak_minutes` there. If anything would take it lower first, even a stop, the worker holds it for the rest, and prints a line such as `big: annealing at 482 C for 45 min`.

After its program, a load is **brought down** at its safe rate. It's **let go** once it owes no soak and the kiln cools safely by itself from there, so it's still hot when it's reported as finished.

### Add a piece

Send this line when a piece goes into a kiln whose firing is running. **It's best sent just before you open the door,** since sending it afterward raises the thermometer's alarm until the line comes.

    {"kiln": "big", "piece_added": true}

The worker prints `big: piece added`, and the load owes its whole annealing soak again, counted from the latest piece. A load that has cooled below `from` is warmed back at once, and afterward carries on where it left off. Within two minutes either side of the line, a drop of up to 100° is put down to the door, and the firing goes on.

The line is refused, with the reason, unless the load has an annealing soak, has been hot enough to owe it, and isn't being stopped or brought down early. It's also refused if warming the load back could starve another. A refused piece isn't counted.

### Stop

At the end of its input, the worker finishes the firings that it has, and exits. At Ctrl-C, SIGTERM, SIGHUP or SIGQUIT, it starts nothing new, brings each load down with any annealing soak that it owes, and switches everything off. That includes a waiting load that's known to be too hot to go without heat. Other waiting loads are dropped.

| Exit code | Meaning |
|-|-|
| 0 | Every heater is confirmed off. |
| 1 | A heater may still be on, and standard error names it. |
| 2 | The worker couldn't start. |
| 3 | The heaters are off, but some output was lost, or the input couldn't be read or was given up. Standard error says which. |

If the worker is killed, its firings are forgotten. Start it again, and before any new firing, send each hot load's request with its `anneal` and `"program": []`. That brings it down from where it is.

### Watch for alarms

Alarms are lines with `ALARM:` in them. They report that:
- a thermometer or a switch has failed, or there's too little power because of it;
- a kiln is too hot, isn't reaching its temperature, or is heating far too slowly;
- a load is cooling too quickly, or is hot and has been kept waiting or dropped;
- an annealing soak was missed, or wasn't measured.

A load is brought down early if its kiln heats far too slowly, as when its thermocouple is half out, or after 30 minutes without its thermometer.

## How the worker decides

The rest of this page uses these words. NOTES.md has the exact rules.

- A load's **setpoint** is the temperature that the worker is aiming it at.
- Each running load is **booked** enough turns, in a cycle of 50, to hold it at the hottest point that's still ahead of it. A new firing starts only if it can be booked beside all the others. The studio is **short** of power if the running loads can't all be booked.
- The **ripple** is how far a kiln may stray and still count as at its temperature. It's 3° plus what the heater adds in two turns, or 6.3° for the kiln above. The **margin** is two ripples, or 12.7°.
- A kiln's **reach** is the temperatures that it could have got to, with the heat that it has had, if its figures are within a quarter of the truth.
- A reading is **believed** if it agrees with the one before and, during a firing, is within the margin of the reach. One that's further out is **refused**, which counts as no answer. So a stuck thermometer is refused once its kiln must have moved by the margin.
- Without a believed reading, the worker goes by **the estimate**, which it works out from the kiln's figures and its heater. While the thermometer's alarm is on, the output says so, as in `coming down from an estimated 485 C`.
- Until a firing has had heat or been seen to cool, its first readings may have been wrong. So if they drop by more than the margin, it **starts over** from the lower ones.

## Known limits

**Power and figures**
- Booking only allows a tenth for a weaker heater, a leakier kiln and a slow switch together. A kiln that's worse than that can be starved once others start.
- A load is let go by its kiln's stated figures, so a leakier kiln then cools too quickly for a while.
- A failed switch whose heater may be on keeps its power, even if that starves another load.
- A second worker can start if the lock file is removed. Two kilns can share a device if its address is spelled in two ways. Either can break the limit.

**Freezing**
- The system freezes a worker that uses its terminal from the background. That can happen after `&`, with `stty tostop`, or if keys follow Ctrl-Z within a few milliseconds. The three safe ways to start it avoid that.
- Ctrl-Z suspends a script that started the worker without `exec`. A worker that was reading the terminal then says that it reads no more input, finishes its firings, and exits with 3.
- While the worker is held up, as by SIGSTOP, each heater stays as it was. The alarms for being too hot or cooling too quickly only come afterward, and "alarm over" may follow within a turn, though the glass may be spoiled.

**Wrong readings that are believed**
- A reading is believed if it's wrong from the start, or too low before the first heat.
- So is one that's off by less than the margin, or that moves away from the truth by less than that each time. Noise of several degrees, or a drift of a degree or two, can make a stuck thermometer seem to be moving. A hot kiln's reach may also catch up with a slower drift.
- So is one that's in reach because the thermometer has been silent or refused for long. The reach is about 150° wide after an hour at 500°, and wider if the switch has failed too.
- A stuck thermometer takes time to find out. By then a kiln that's annealing at 500° may be 26° too hot, or have lost up to 45° too many.
- **A thermocouple that's half out can melt a load with no alarm.** Take a ramp of 200 to 516°. If it shows a fifth of the rise, it's caught at about 85°, or at 430° if that begins at 300°. But if it shows half or more, it's missed, and with half the kiln reaches about 1,015°.
- It's also missed if it slips in a hot kiln or on a slow ramp. A fifth of the rise above 400° takes that firing to about 990°, and a fifth above 300°, on a ramp of 30, to about 1,390°. Nothing is checked in a soak, on the way down, or in a climb that soaks cut into steps of a few degrees.
- Even when it's caught, the load is brought down by its readings, so it may cool too quickly or be let go too hot.

**True readings that are refused**
- Once a wrong reading has been believed in a heated firing, the true one may be refused. So may a sudden drop that's over 100° or has no piece's line, as when a kiln is vented. The estimate may then give the load too little heat, and let it cool too quickly.
- That can also happen in a kiln that's over a quarter off its figures, after a silence or when it can hardly climb. With 60% of its heating and 160% of its heat loss, the kiln above keeps its thermometer up to about 700°, and could never pass 770°.
- **A noisy thermometer needs turns of 5 seconds or more,** since the margin shrinks with the turn. With a standard deviation of 1.5° and shorter turns, there are false alarms for the thermometer and for cooling, and the annealing soak keeps being owed again. With turns of 1 second, that soak can go on for a day or more, even after a stop.

**Soaks and cooling**
- **A wrong estimate can pay off a soak that the glass never had,** or call for one that it didn't need. It's wrong if the kiln is off its figures, or its switch has failed too. Up to five minutes of a soak can go by the estimate with no alarm about the soak.
- So a piece can be a few minutes short with no such alarm, if the kiln strays during a short silence, or its thermometer sticks too late to be found out.
- After a stop, a load that's too cold for 30 minutes in all misses its soak, with an alarm.
- The estimate takes a silent heater to have been on. So if a failed switch comes back without its thermometer, the load gets no heat until the estimate is down to its setpoint, and may cool too quickly.
- A load that cools just as asked can get the cooling alarm below `to`, if `cooling_below` is about ten times `safe_cooling`.

**Pieces and the door**
- A piece is warmed back no faster than its segment's rate, even in a level segment. It's slower still if the other kilns leave no spare turns.
- Each piece's line lets through a reading that's too low by up to 100° plus the margin, if it begins within two minutes of the line, or some 15 seconds more. The load gets about 30° of heat that it doesn't need before a reading that sticks there is refused, and the true one may then be refused too.
- For four minutes after a door's drop of over a ripple, a reading is believed if it's back up to where the kiln would have been without it. A thermocouple that's half out isn't noticed meanwhile, and there's no alarm for cooling too quickly or being too hot.
- If just the air is chilled, by over 100°, the kiln can run some 20° too hot unseen, and the soak isn't owed again.

**Hot loads after a restart**
- A waiting load gets no heat. A hot one that waits for a device while it falls through its range ends "finished", with no soak and no alarm about the soak.
- Two wrong low readings in a hot load's first few minutes let it go with no soak and no alarm.
- After a stop, two wrong low readings drop a hot load that's waiting, and a stuck high one keeps it waiting for as long as there's no power.
- A stop drops a waiting load at once if its thermometer has never been believed, as in the worker's first half second.

## What's proved

`stet prove` proves these rules about the worker's decisions. No proof covers the real kilns: a temperature here is the one that the worker believes or estimates, and a kiln's figures are the stated ones. Soaks and waits are counted in turns. Under each heading, the last paragraph names the nearby jobs that are only tested.

**Power**
- A switch is only ordered on if its heater, with all the others that count as on, is within the limit.
- A heater counts as on at startup, and from before it's ordered on. Only its switch's "off", numbered at least as high as the latest order, ends that.
- Once the worker has run, it exits with 1 if any heater still counts as on. It never exits with 0 once it has noticed lost input or output.

Noticing that loss is only tested.

**Turns**
- When a firing starts, every running load is booked enough turns to hold the hottest point ahead of it with a tenth to spare, or else every turn. That includes `from` if it owes its soak, and the temperature that it would carry on from if a failed device let it overheat. No turn is booked over the limit. Both rules are checked each time that bookings are made.
- Every load stays booked for the hottest point ahead of it, unless the studio is short.
- The studio only becomes short if a heater is stuck, a load's device has failed, or a load may have drifted from its setpoint or be about to overshoot into a soak that it wasn't booked for.
- Unless the studio is short, a load that wants its booked turn gets it if its switch works, and all the kilns that get a turn fit under the limit beside any stuck heaters. A kiln that has the turn is ordered on if there's room.
- Only a running load that wants heat gets a turn. It never wants heat at 3° or more above its setpoint. It always does at over 3° below, unless it's ready to be let go, or its first heat would go by the estimate.

It's only tested that a firing starts when there's room, that other heaters make way promptly, that each booked turn comes round once in a cycle, and that only a failed device, a jump in the readings or a piece's door counts as drifting.

**Programs**
- Following a program never lowers a setpoint faster than the safe rate. Nor does it raise the hottest point ahead, unless the load overshoots into owing a soak. Both leave out the times when the setpoint is moved to where the load is: at a stop, on starting over, for a piece, after drifting, or when the load has fallen far behind.
- After drifting, the hottest point ahead can only rise to the load's own temperature, or to a `from` that's within the margin above it.
- Each turn leaves a setpoint at most the margin above its load.
- A load is only let go once its heater is confirmed off, and it's within a ripple of where its kiln cools safely by itself, or within 50° of the room. One whose switch has failed may be given up instead, but only if the worker then has no load and none to come.
- After a stop, no load ever follows its program again. A waiting load that last read too hot to go without heat, and still is, is only dropped if a device of its own isn't working 30 minutes or more after the stop.

It's only tested that a load keeps to its setpoint and regains lost heat no faster than its program, that it's ever let go, and that the worker waits for that. So is what a stop does to other waiting loads, and that a hot one starts as soon as it can.

**The annealing soak**

The alarm for a missed soak ends what's owed, so these rules hold until it's raised.
- After each turn, a running load owes just the soak that its temperatures and any piece call for. It's never let go or given up while it owes any. Both leave out a firing that's starting over.
- Turns that pay a soak while the thermometer's alarm is on are added up, and the one that passes five minutes raises the alarm for an unmeasured soak.
- A piece that's taken is owed the whole soak. Only time at `from` pays that off, even if the firing starts over or is dropped.
- A piece that's taken leaves every load booked, and its own load booked for `from`, unless the studio was already short. A refused line changes nothing.
- While a load owes, following its program never takes its setpoint down past `from`, or any lower if it's already below. While the load is too cold, it never raises the setpoint faster than `safe_cooling`. A piece brings the setpoint up to its load, or at least to within a ripple of `from`.
- A load that's being brought down never wants heat at 3° or more above `from`, and the hottest point ahead of it is at most `from`.

It's only tested that the alarm for a missed soak only comes when it should, when else a soak is called unmeasured, and when that count starts afresh. So is that a piece is taken when it should be, that its first turn doesn't count, and that its load is warmed back.

**Readings**
- Once a firing has had heat, a reading counts as no answer if it's out of reach by more than the margin, or among those that have just been refused. The exception lasts at most six minutes after a piece, and is for readings within the margin of where the kiln could have been without its door, or up to 100° lower. Any other reading that's in reach without the margin is believed if it's given twice.
- A thermometer that flickers between two readings, both outside the reach, never moves the reach to them. That leaves out one that has given a third doubtful reading meanwhile, and the six minutes after a piece.
- The reach is worked out in steps of up to a second. Taking the heat loss as steady for a step, none loses a kiln that's within a quarter of its figures.
- A rising ramp is compared with a slow kiln, which no step takes past one that has 60% to 160% of its figures. Believed readings that fall over the margin behind it, and stay over a ripple behind for 135 seconds, bring the load down for good. Wrong readings of any size don't do that to a kiln whose other readings keep up, unless two are believed in a row. Both are proved a reading at a time.

It's only tested that just a door's drop and recovery get through after a piece, that a firing knows whether it has had heat or been seen to cool, that a flicker is refused in time, and that the steps follow the real clock and heater. So is that the comparison covers all of the rising ramps and nothing else, and that a working kiln is never called too slow in a whole firing, even with noise.

## What's only tested

`stet test --scripts` runs the tests. They play the thermometers, switches and clock, with physics of their own, and check the real draw at every switching. They cover the following, as well as the jobs that are named above.

- **Loads really do cool safely.** With working devices, ten-second turns, and kilns that match their figures and heat at up to 700° an hour, no stretch of cooling loses 5° more than is safe. That also holds while calls keep getting lost, and for the other loads when one kiln's device fails, unless there's an alarm for too little power. With longer turns or stronger heaters, it holds to within a ripple.
- **Firings finish,** on switches that take a tenth of a turn to answer, and in a room that's up to 40° warmer than stated. The kiln above anneals at 516° with no alarm, with 60% to 160% of its figures. Hot loads start before cold ones, and a stop brings loads down and ends with the heaters off.
- **The glass really spends its soak within 10° of `from`,** beside other loads, whenever a stop comes, and in kilns with 60% to 160% of their figures that stay under 700°. A setpoint waits at `from` for its load to fall there. An added piece spends its soak there too. In a kiln that matches its figures, each does so or gets the alarm if there's a stop, one device goes silent or the heater is cut.
- **A piece has its soak or an alarm about it** if the kiln drops by up to 300°, or the thermometer sticks or goes silent for good. That's for trouble that begins in the soak's first 50 minutes, in a kiln within a quarter of its figures.
- **A door's drop of up to 100° around a piece is believed,** in the kiln or just its air, with any length of turn. Pieces excuse no other readings.
- **A refused reading does just what silence does.** A true one is believed after a silence or a failed switch, and a stuck one is found out even if it flickers. Stray readings don't cost a fuse its thermometer, and noise doesn't heat a load away from its program. The rules for starting over are tested too.
- **A hold-up gets just the alarms that watching the kiln would have raised,** to within 3°. Neither Ctrl-Z nor what's typed afterward freezes the worker, under bash on a real terminal.
- **Devices are timed out, retried and reported,** including lost and late calls, silent thermometers and welded switches. The simulations only try a sample of their faults.
- **Input and output work.** That covers the studio file, requests, signals, the devices' protocol, and printing events and alarms, with estimates marked and control characters escaped. It also covers counting each turn once, in time with the clock. The scripts in test/ run the built program with up to 100 kilns, on real sockets.
