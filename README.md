# Annealer

A worker that runs several glass kilns under one electrical limit. It switches their heaters on in turns, and makes a new firing wait if it could leave another load without the heat to cool slowly.

## Try it

The demo has three pretend kilns that run about sixty times as fast as real ones, and takes four minutes. One firing has to wait for power.

    stet build
    python3 demo/kilns.py demo/studio.json > tmp/kilns.log &
    tmp/main demo < demo/firings.jsonl
    kill $!

It prints a line for each event, and tmp/kilns.log shows each kiln's temperature and heater.

    2027-01-06T05:41:29.000Z big: ramping to 520 C at 30000 C/h
    2027-01-06T05:41:29.000Z tall: waiting: it could starve another load of heat

## The studio

The one argument is a folder that holds studio.json. The worker keeps a lock there, so that a second one can't start. Numbers are whole, temperatures are in °C, and rates are in °C an hour.

    {
      "limit_watts": 10000,
      "kilns": [
        {"name": "big", "watts": 6000, "heating": 600, "heat_loss": 30,
         "thermometer": "127.0.0.1:7301", "switch": "127.0.0.1:7302"}
      ]
    }

| Field | Meaning | Range |
|-|-|-|
| `limit_watts`, `watts` | The limit, and one heater's draw | 1 to 10^9 |
| `heating` | How fast the kiln heats from cold, at full power. If in doubt, guess a little low, but keep within a quarter | 1 to 100,000 |
| `heat_loss` | How fast it cools with the heater off, for each 100° above the room. One that loses 150° an hour at 520° has 30. If in doubt, guess a little high, but keep within a quarter | 1 to 5,000 |
| `room` | The room at its coldest. It's 20 if left out | -100 to 2,000 |
| `turn_seconds` | The length of a turn. It's 10 if left out, and should be ten times as long as a switch takes to answer | 1 to 60 |

A quarter is what the check on readings allows. **Booking turns only allows a tenth,** for a weaker heater, a leakier kiln and a slow switch together. A kiln that's worse than that can be starved once others start.

No two kilns may share a switch or a thermometer. That's only checked by how the addresses are spelled.

## Firings

Send one request on each line of standard input, once the kiln is loaded. Each segment ramps `to` a temperature at a `rate`, and may then soak there.

    {"kiln": "big", "safe_cooling": 60, "program": [{"rate": 200, "to": 516, "soak_minutes": 120}, {"rate": 30, "to": 370}]}

After its program, a load is brought down at `safe_cooling` until the kiln cools no faster than that by itself. So it's still hot when it's reported as finished. That point goes by the kiln's stated figures, so a leakier kiln then cools too quickly for a while.

Each running load is booked enough turns, in a cycle of 50, to hold it at the hottest point that's still ahead of it, which may be its annealing soak. A new firing starts only if it can be booked beside all the others. Turns that aren't booked or wanted go first to any load that's cooling too quickly, and then round in order.

**Stopping.** At the end of its input, or if it can't be read, the worker finishes the firings that it has, and exits. At Ctrl-C, SIGTERM, SIGHUP or SIGQUIT it starts nothing new, brings each load down at its safe rate, with any annealing soak that it owes, and switches everything off. That takes hours, so don't let a service manager kill it meanwhile.

An accepted load that's known to be too hot to go without heat isn't dropped by a stop. It starts as soon as its devices work and it can be booked, only comes down from where it is, and ends "brought down early". It's dropped if it cools enough while it waits, or if it hasn't started and a device of its own is failing 30 minutes or more after the stop. Any other waiting load is dropped at once. Knowing that a load is hot takes a believed reading, and without its thermometer it stays so until the estimate has cooled. So one whose thermometer has never been believed, as in the worker's first half second, is dropped at once.

**Ctrl-Z** doesn't suspend the worker, since a heater would stay on. But it does suspend a script that started the worker, and the shell then takes the terminal back. So a worker that reads a terminal from within a script prints `no more input is read after Ctrl-Z, but the firings carry on`, and ends as if its input couldn't be read.

The system still freezes a worker that uses its terminal from the background, and the worker can't prevent that. It can happen after `&`, with `stty tostop`, or if keys follow Ctrl-Z within a few milliseconds. **So start it in one of these ways:**
- At the prompt, with no `&`. Ctrl-Z then changes nothing.
- From a script that's run like that, and whose last line is `exec tmp/main STUDIO`. That comes to the same.
- From a script that begins with `trap '' TTIN TTOU`, however that's run. Typing that line at the prompt isn't enough.

| Exit code | Meaning |
|-|-|
| 0 | Every heater is confirmed off |
| 1 | A heater may still be on. It's named on standard error |
| 2 | The worker couldn't start |
| 3 | The heaters are off, but some output was lost, or standard input couldn't be read or was given up. Standard error says which |

**Alarms** are lines with `ALARM:` in them. They report a failed thermometer or switch, a load that's cooling too quickly or has missed its annealing soak, a soak that wasn't measured, a hot load that's kept waiting or dropped, a kiln that's too hot, is heating far too slowly or isn't reaching its temperature, and too little power after a switch has failed. While a thermometer's alarm is on, its load's temperature is given as an estimate, as in `coming down from an estimated 485 C`.

**If the worker is held up,** as by SIGSTOP, each heater stays as it was. Once it reads a kiln again, it raises the alarm for being too hot or cooling too quickly if the time that passed calls for one, taking the kiln to have changed smoothly meanwhile. The load then carries on from where it is, so "alarm over" may follow within a turn, though the glass may be spoiled.

**If the worker is killed,** its firings are forgotten. Start it again, and send `"program": []` to bring a hot load down from where it is. Do that before any new firing, and give its `anneal` again.

## Annealing

A request may give its glass's annealing range. This is a full fuse, which takes eight hours in the kiln above.

    {"kiln": "big", "safe_cooling": 83, "anneal": {"from": 482, "soak_minutes": 60, "to": 371, "cooling_below": 300}, "program": [{"rate": 222, "to": 677, "soak_minutes": 30}, {"rate": 333, "to": 804, "soak_minutes": 10}, {"rate": 9999, "to": 482, "soak_minutes": 60}, {"rate": 83, "to": 371}]}

| Temperature | Safe rate |
|-|-|
| Above `from` | Any |
| From there down to `to` | `safe_cooling` |
| Below `to` | `cooling_below`, which is `safe_cooling` if left out, and can't be less |

A falling segment is refused if it's too fast anywhere along its way. A load that's being brought down gets no heat until it's near `from`, and is only booked for that. It's let go once it owes no soak, and its kiln cools safely by itself at every temperature from there down.

**The soak.** A load owes `soak_minutes` once it's within its ripple of `from`, or hotter. The ripple is 3°, plus what the heater adds in two turns, or 6.3° for the kiln above. Time within that of `from` pays the soak off, and getting over two ripples above makes it all owed again. If the program, its end, a stop or an alarm would take the load lower first, it's held for the rest:

    2027-01-06T11:40:29.000Z big: annealing at 482 C for 45 min

A load that gets too cold meanwhile is warmed back, no faster than `safe_cooling`. After a stop, or once it's being brought down early, it gets 30 minutes of being too cold in all. Then the worker prints `ALARM: the load missed its annealing soak`, and brings it down without. A load that's given up while it owes gets that alarm too.

Without a thermometer, the soak goes by the estimate. That's wrong if the kiln is off its figures or its switch has failed too, and the glass may then miss its soak, or be given one that it didn't need. So once over five minutes of a soak have been paid while the thermometer's alarm was on, the worker prints `ALARM: the annealing soak wasn't measured`. That comes once, with no "alarm over", and the count starts afresh when the whole soak is owed again. It also comes if a piece's soak ends while that alarm is on for readings that are refused. Otherwise up to five minutes can go unmeasured without it.

A firing that starts over (see Wrong readings) forgets its soak, unless that's owed to an added piece. If it's then too cold to owe it again, it gets the alarm, so long as the kiln could really have cooled that far, or its readings had already fallen by more than the margin. Otherwise the earlier readings are taken to have been wrong. So two wrong low readings, in a hot load's first few minutes, let it go with no soak and no alarm.

If `from` is within 50° of the room, the kiln may never get that cool. So the soak is also paid, and isn't owed again, anywhere from there up to 50° above the room.

## Adding a piece

Send this line when a piece goes into a kiln whose firing is running.

    {"kiln": "big", "piece_added": true}

The worker prints `big: piece added`, and that load owes its whole annealing soak again. Each such line starts the count afresh, so they don't add up. The soak is paid, held for, announced and missed like any other, so a stop ten minutes later holds the fuse's glass for fifty. A load that has cooled below `from` is warmed back at once, from where it is, which is slow if the other kilns leave no spare turns. Afterward it carries on with the segment that it was in, or comes down if its program is over.

**The door.** Within two minutes either side of a line that's taken, a drop of up to 100° is put down to the door. It's believed ten seconds after the readings stop falling, or once the line comes, and so by three minutes after the line. A recovery from it is believed too, for four minutes after the later of the drop and the line. The load is warmed back, and the firing goes on, even on a rising ramp. A drop that comes before its line raises the thermometer's alarm until then.

**That lets some wrong readings through:**
- One that's too low by up to 100° plus the margin, if it begins within those two minutes, or some 15 seconds more. Each line allows that much afresh. The load then gets heat that it doesn't need, about 30° of it in the kiln above, before a reading that sticks there is refused. Afterward the true reading may be the one that's refused.
- After any such drop of over a ripple, one that's back up to where the kiln would have been without it.
- For those four minutes, a thermocouple that's half out. Nor is there an alarm meanwhile for cooling too quickly, or for being too hot.

A deeper drop, or one with no line, is judged like any other reading.

The line is refused after a stop, if `piece_added` isn't `true`, or if it has any other field. Otherwise it's refused with the first of these that fits. A refused line changes nothing, so that piece isn't counted.

| Refusal | When |
|-|-|
| there's no kiln named "big" | |
| big has no firing running | Also if one is waiting |
| big has no annealing soak | It has no `anneal`, or `soak_minutes` is 0 |
| big is being brought down early | |
| big hasn't reached its annealing temperature | It has never owed the soak |
| big can't be warmed back without starving another load of heat | It has cooled below `from`, and can't be booked for it again beside the other loads and any stuck heater |

## Devices

Each exchange is a TCP connection with one line each way, and has 2 seconds.

| Device | Is sent | Answers |
|-|-|-|
| Thermometer | `READ` | The temperature, as in `516.25` |
| Switch | `ON 17` or `OFF 18` | Its state, and the highest number that it has seen, as in `OFF 18` |

A switch has to ignore an order whose number isn't above all that it has seen, so that a delayed `ON` can't undo an `OFF`. Numbers need 64 bits. demo/kilns.py shows both devices.

The worker can't switch off a heater that it can't reach, or catch every wrong reading, so each kiln still needs its own over-temperature cutoff. Orders are repeated every turn, so a switch can also turn itself off when they stop.

## Wrong readings

In a kiln with no firing running, two readings that agree are believed. During a firing, a reading also has to be **in reach**: a temperature that the kiln could have got to since its last believed one, with the heat that it has had. That allows for a real heating and heat loss from 75% to 125% of the stated ones, and for anything that a heater may have done while its switch didn't confirm.

**The margin** beyond that is 6°, plus what the heater adds in four turns. It's 12.7° for the kiln above.

A reading that's out of reach counts as no answer, for as long as it's repeated, unless it's put down to a piece's door. It's retried and raises an alarm, the load is heated by an estimate, and after 30 minutes it's brought down. So do the readings that it flickers to.

**A stuck thermometer** is refused once the kiln must have moved by the margin, even if it flickers or creeps. That's because the reach only starts afresh from a new reading that needs none of the margin, or from readings that are really moving: a degree further in all than in their largest step, and not just by a jump of over a ripple. In a soak, a kiln that's well off its figures can look stuck too. So the worker first aims it up to 3° higher or lower, until its reading moves.

**Until a firing has had any heat,** two readings that agree are also believed if they're below its reach. So are two that have dropped by more than the margin, and the firing starts over from there. A stuck one is refused as at any other time, unless it's within 50° of the room. Its first heat is only given on a believed reading.

A load that starts above its `from` counts as having had heat once it has been seen to cool, in reach, by more than the margin. That takes about four minutes for the kiln above, at 700°. From then on a wrong reading doesn't lose it, and it's annealed by the estimate if need be.

These still can't be told from true readings:
- One that's wrong from the start, or too low before the first heat.
- One that's off by less than the margin, or that keeps moving away from the truth by less than that at each reading. Noise of several degrees can pass for moving, and so can a drift of a degree or two in the time that it takes to find a stuck one. A hot kiln's reach may also catch up with a slower drift. The next section's rule catches some of those that rise too slowly.
- One that's in reach because the thermometer has been silent or refused for long. The reach of the kiln above is about 150° wide after an hour at 500°, and wider if its switch has failed too.
- A stuck one, until the kiln must have moved. By then the kiln above, annealing at about 500°, may be 26° too hot, or have lost up to 45° too many.

Once one of the first three has been believed in a heated firing, the true reading may be the one that's refused. It may also be if the kiln is more than a quarter off its figures, and its thermometer has been silent or it can hardly climb on the heat that it gets. With 60% of its heating and 160% of its heat loss, the kiln above keeps its thermometer up to about 700°, and could never pass 770°. Such a true reading looks just like a wrong one, so it's treated as one. The estimate may then give the load too little heat, and let it cool too quickly.

**A noisy thermometer needs turns of 5 seconds or more,** since the margin shrinks with the turn. With a standard deviation of 1.5° and shorter turns, the kiln above gets false alarms for its thermometer and for cooling, and its annealing soak is owed again whenever a reading passes the margin. With turns of 1 second, that soak can go on for a day or more, even after a stop.

**An overheated load isn't heated on its estimate alone,** since that takes a silent heater to have been on. If a failed switch comes back without its thermometer, the load gets no heat until the estimate is down to its setpoint, so it may cool too quickly.

## Heating far too slowly

On a rising ramp, the believed readings are compared with a kiln that has half the stated heating and 160% of the stated heat loss, given the heat that the switch has confirmed. If over any stretch they fall behind it by more than the margin, and haven't come back within a ripple of it 135 seconds later, the worker prints `ALARM: the kiln is heating far too slowly`, and brings that load down as at a stop. It ends "brought down early", and never goes back to its program. The other kilns carry on. Stray readings can't do that, however wrong they are, unless two come in a row. Regaining lost heat in a soak or on the way down isn't a rising ramp, so opening a door there doesn't end a firing.

That catches a thermocouple that's half out, and a kiln that has lost most of its elements. Say that the kiln above ramps at 200 to 516°. If its thermocouple shows a fifth of the rise, the alarm comes after seven minutes, at about 85°. If that only begins at 300°, it comes at about 430°.

**What it misses can still melt a load, with no alarm:**
- A thermocouple that shows half of the rise, or more. With half, that firing reaches about 1,015°.
- One that slips when the kiln is already hot, or on a slow ramp, since the slow kiln would then hardly climb either. Showing a fifth of the rise above 400° takes that firing to about 990°. A fifth above 300°, on a ramp of 30, takes it to about 1,390°.
- One that slips in a soak or on the way down, where nothing is compared, or in a climb that soaks cut into steps of a few degrees.

After the alarm, the load is still brought down by its readings, so it may cool too quickly or be let go too hot.

## What's proved

These rules are about the worker's decisions. No proof covers the real kilns, and these gaps apply throughout:
- A temperature is the one that the worker believes or estimates, and a kiln's figures are the stated ones. **So a wrong estimate can pay off a soak that the glass never had.**
- A load's **setpoint** is the temperature that the worker is aiming it at. That the load keeps to its setpoint is only tested.
- Soaks and waits are counted in turns. That each turn is counted once, and keeps to the clock, is only tested.
- Reading lines and signals, and printing events and alarms, is only tested.

**Power**
- A switch is only ordered on if its heater, with all the others that count as on, is within the limit.
- A heater counts as on at startup, and from before it's ordered on. Only its switch's "off", numbered at least as high as the latest order, ends that.
- Once the worker has run, it exits with 1 if any heater still counts as on. So 0 and 3 mean that every one is confirmed off. It never exits with 0 once it has noticed lost input or output. Noticing that is only tested.

**Turns**
- When a firing starts, every running load is booked enough turns to hold the hottest point ahead of it, with a tenth to spare, or else every turn. That includes `from`, if it owes its annealing soak. A load that got too hot while a device had failed is also booked for the temperature that it would carry on from.
- No turn is booked over the limit. This rule and the last are checked each time that bookings are made. That a firing starts when there's room is only tested.
- Every load stays booked for the hottest point ahead of it, unless the studio is short of power.
- The studio only becomes short if a heater is stuck, a load's device has failed, or a load may have drifted from its setpoint or be about to overshoot into a soak that it wasn't booked for. That only a failed device, a jump in its reading or a piece's door counts as drifting is only tested.
- Unless the studio is short, a load that wants its booked turn gets it if its switch works, and all the kilns that get a turn fit under the limit beside any stuck heaters. A kiln that has the turn is ordered on if there's room when its order is made. That the others make way promptly, and that each booked turn comes round once in a cycle, is only tested.
- Only a running load that wants heat is given a turn. It never wants heat at 3° or more above its setpoint. It always does at over 3° below, unless it's ready to be let go, or its first heat would go by an estimate.

**Programs**
- Following a program never lowers a load's setpoint faster than the safe rate for that temperature. Nor does it raise the hottest point ahead, unless the load overshoots into owing a soak. Both leave out the times when the setpoint is moved to where the load is: at a stop, on starting over, for a piece, after a failed device, a jump in its reading or a piece's door, or when it has fallen far behind.
- When a device comes back or a reading jumps, the hottest point ahead can only rise to the load's own temperature, or to a `from` that's within the margin above it.
- Each turn leaves a load's setpoint at most the margin above its temperature. That it's then warmed no faster than its program is only tested.
- A load is only let go once its heater is confirmed off, and it's within a ripple of where its kiln cools safely by itself all the way down, or within 50° of the room. One whose switch has failed may be given up instead, but only if the worker then has no load and none to come. That a load is ever let go, and that the worker waits for that before it exits, is only tested.
- After a stop, no load follows its program, ever again.
- A waiting load that last read too hot to go without heat, and still is, is only dropped if one of its own devices isn't working, 30 minutes or more after a stop. That it starts as soon as it can, and that other waiting loads are dropped, is only tested.

**The annealing soak**

The alarm for a missed soak ends what's owed, so these rules only hold until it's raised. That it only comes when it should is only tested.
- After each turn, a running load owes just the soak that its temperatures and any added piece call for. It's never let go or given up while it owes any. Both leave out a firing that's starting over.
- Turns that pay a soak while the thermometer's alarm is on are added up, and the one that takes them past five minutes raises the alarm for an unmeasured soak. When else it comes, and when the count starts afresh, is only tested.
- A piece that's taken is owed the whole soak. Only time at the annealing point pays that off, even if the firing starts over or is dropped. That a piece is taken when it should be, and that the turn in which it goes in doesn't count, is only tested.
- A piece that's taken leaves every load booked, and its own load booked for `from`, unless the studio was already short of power.
- A refused line changes nothing.
- While a load owes, following its program never takes its setpoint down past `from`, or any lower if it's already below. While the load is too cold, it never raises the setpoint faster than `safe_cooling`. A piece brings the setpoint up to its load, or at least to within a ripple of `from`. That the load is then warmed back, and that a stop ends, is only tested.
- A load that's being brought down never wants heat at 3° or more above `from`, and the hottest point ahead of it is at most `from`.

**Readings**
- Once a firing has had heat, a reading that's out of reach by more than the margin, or among those that have just been refused, counts as no answer. The exception lasts at most six minutes after a piece, and is for readings within the margin of where the kiln could have been without its door, or up to 100° lower. That only a door's drop and recovery get through then, and that they do, is only tested. Any other that's in reach without the margin is believed if it's given twice. That a firing knows whether it has had heat, or has been seen to cool, is only tested.
- A thermometer that flickers between two readings, both outside the reach, never starts the reach afresh. That leaves out one that has given a third doubtful reading since the reach last started, and the six minutes after a piece. That it's then refused in time is only tested.
- The reach is worked out in steps of up to a second. A step never loses a kiln that's within a quarter of its figures, taking its heat loss as steady for that step. Nor does a step take the slow kiln (see Heating far too slowly) past one that has 60% to 160% of its figures. That the steps follow the real clock and heater is only tested.
- Believed readings that fall over the margin behind the slow kiln, and stay over a ripple behind it for 135 seconds, bring the load down for good. Wrong readings of any size don't do that to a kiln whose other readings keep up, unless two are believed in a row. Both are proved a reading at a time. That the comparison covers every stretch of just the rising ramps, and that a working kiln never gets that alarm in a whole firing, even with noise, is only tested.

## What's only tested

The tests play the thermometers, switches and clock, with physics of their own, and check the real draw at every switching.

- That loads really do cool safely. With working devices, ten-second turns, and kilns that match their figures and heat at up to 700° an hour, no stretch of cooling loses 5° more than the safe rate allows. That also holds while calls keep getting lost for seconds at a time, and for the other loads when one kiln's device fails, unless there's an alarm for too little power. With longer turns or stronger heaters, it's 3° plus what the heater adds in two turns.
- That booked loads are held on switches that take a tenth of a turn to answer, that hot loads start before cold ones, and that firings finish in a room that's up to 40° warmer than stated.
- That a stop brings loads down, including hot ones that hadn't started, and ends with the heaters off.
- That the glass really spends its soak within 10° of `from`, beside other loads, whenever a stop comes, and in kilns with 60% to 160% of their figures that stay under 700°. In a kiln that matches its figures, it does so or gets the alarm if one device fails or the door is opened. That its setpoint waits at `from` for it to fall there.
- That an added piece really spends its soak there after its line, beside other loads. In a kiln that matches its figures, it does so or gets the alarm if there's a stop, one device fails or the door is opened. **In both of these, a failed device is a silent one, and an open door only cuts the heater.**
- That a piece has its soak, or an alarm says that it was missed or wasn't measured, if the kiln drops by up to 300° or the thermometer sticks or goes silent for good, in a kiln within a quarter of its figures. That trouble begins in the soak's first 50 minutes. Later, a silence or a thermometer that has yet to be found stuck can leave the glass a few minutes short, with no alarm about the soak. If just the air drops, by over 100°, the kiln can also run some 20° too hot unseen, and the soak isn't owed again.
- That a door's drop of up to 100° around a piece is believed, in the kiln or just its air, with any length of turn, and that the firing finishes. That pieces excuse no other readings.
- That neither Ctrl-Z nor what's typed afterward freezes the worker, under bash on a real terminal.
- That a hold-up gets just the alarms that watching the kiln would have raised, to within 3°.
- That stray readings of about the margin don't cost a fuse its thermometer, and that noise doesn't heat a load away from its program.
- That estimates are marked in the output, and control characters escaped.
- That a load goes through the same with a reading that's out of reach as with none, that a true reading is believed after a silence or a failed switch, that a stuck thermometer is found out even if it flickers, and the rules for a firing that has had no heat or has been seen to cool.
- That the kiln above anneals at 516° with no alarm, with anything from 60% to 160% of its figures. A kiln that's much leakier than stated is let go too hot, though, and then cools faster than the safe rate for a while.
- Timeouts, retries and alarms, including lost and late calls, silent thermometers and welded switches. The simulations only try a sample of their faults.
- That the worker is given the file's limit and kilns. Reading the studio file and the requests, and the devices' protocol. The scripts in test/ run the built program with up to 100 kilns, on real sockets.
