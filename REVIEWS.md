# Reviews

## 2027-01-07, after the piece ticket

**Tried.** The whole worker on the tests' pretend kilns, in a copy: some 50 scenes by hand, 1,000 random studios with pieces and stops, 1,000 with a failing device too, and 600 with three to eight kilns of mixed draws. The built program with odd, cut-short and huge lines, links, a cut-short studio.json, a second worker, and its output piped into its input. The limit always held, and nothing panicked. Each bug below was also seen in the built program, on sockets and in real time, with a shorter firing.

Kiln a, the glass, "the day" and "the fuse" are TICKET.md's. Times are minutes from the start.

### Bugs

**1. A piece that goes in through a door that lets heat out misses its soak, and no alarm says so.**
- Input: the day. At 480 the kiln drops by 30° as the door is opened, and a piece line follows. There's a stop at 490. Every device works.
- Right: a whole soak, or `ALARM: the load missed its annealing soak`. That's rule 11, and README.md promised it "if the door is opened". The ticket leaves the judging of readings as it was, but not that rule.
- It did: raised the thermometer's alarm, and printed "annealing at 482 C for 51 min" with the kiln at 453. At 504 it believed the thermometer again, at 456, said "alarm over", and still counted the 24 minutes before. The glass had 46 minutes within 10° of 482, and there was no other alarm.
- With a drop of 50° at 300 and no stop, the glass had 30 minutes, and the day was "brought down early", so the next piece was refused. README.md says that opening a door in a soak doesn't end a firing.
- In the built program, with `soak_minutes` 7, `safe_cooling` 200 and a drop of 30°, the glass never passed 455. It ended "brought down early, and left to cool from an estimated 483 C", with only the thermometer's alarm.

**2. After "piece added", a load gets no heat and goes on cooling, if its ramp was falling faster than its kiln can.**
- Input: the fuse, with a last segment `{"rate": 300, "to": 50}`. A piece goes in at 534, with the kiln at 295.
- Right: it's "warmed back for a piece at once" (NOTES.md), at 83 an hour. From a level segment at 295, that takes 130 minutes.
- It did: let the load fall for over an hour more, to 218, with no alarm. "annealing at" came at 786, after 252 minutes.
- With a stop, that loses the soak. Give kiln a a `heat_loss` of 10, and the program `[{"rate": 333, "to": 482, "soak_minutes": 60}, {"rate": 83, "to": 371}]`, a piece at 184, at 453, and a stop at 185. From a level segment at that temperature, it's annealing at 200, and has its whole soak. Here it printed "coming down from 429 C" with the kiln at 452, fell to 444, missed its soak at 215, and was let go at 471 with none.

**3. A load that's cooling just as it was asked to gets "ALARM: the load is cooling too quickly", once it passes `to`.**
- Input: kiln a, `safe_cooling` 5, `cooling_below` 50, the rest of the fuse's `anneal`, and the program `[{"rate": 333, "to": 482, "soak_minutes": 60}]`. Every device works.
- Right: no alarm. The kiln fell at 5 an hour to 371, and at 50 from there. (If it's held to be too quick, then rule 4 is broken.)
- It did: raised the alarm at 1491, at 358, and kept it on for 224 minutes, until the load was let go. Rates of 7 and 100 raise it too, as do 10 and 300 with a last segment at 300. Rates of 15 and 300 don't.

### For the owner to decide

These gaps are named in README.md or NOTES.md. Each was tried, and each can hurt.
- **A wrong estimate pays a soak, with only the thermometer's alarm.** If it sticks at 481 as a piece goes in, the kiln is held at 504, and the piece gets 14 of its 60 minutes. If it's silent, in a kiln with 75% of its heating and 125% of its loss, the piece gets 9. Should a soak that wasn't measured say so?
- **Venting a kiln loses its thermometer.** Opening the fuse to drop it from 790 to 550 gets the true readings refused for three hours. The glass goes through its range with no heat, and "annealing at 482 C" is printed at 342, with no alarm for a missed soak. A restarted load that has been seen to cool now loses its thermometer that way too.
- **A piece can be refused for want of power,** which the ticket doesn't list. By then it's in the kiln, and gets no soak. See NOTES.md's first question.
- **A piece is warmed back at its segment's rate, even in a level segment.** With `{"rate": 1, "to": 400, "soak_minutes": 120}`, that took 75 hours, and going back down took as long, with no alarm.
- **A hot load that has had no heat is easily lost.** Twenty seconds of reading 20, two minutes after a restart at 700, end it as "finished", with no soak and no alarm. If a piece was taken first, it gets the alarm, but still cools with no heat. After a stop, the same readings drop a hot load that's waiting. One that waits for its switch while it falls through its range ends "finished" with no soak, and only the alarm for having no heat.
- **A thermocouple that's half out melts the load with no alarm.** The day reaches 947 if it shows half of the rise, and 817 if it shows a fifth of the rise above 400. Both end "finished".
- **A kiln that's leakier than stated.** At 125%, beside a firing that takes every spare turn, the day sank to 437, with an alarm. At 160%, a load that was let go lost 13° more than is safe, with none.
- **A welded switch starves the others.** In an hour, the load beside it lost 69° more than is safe, with alarms.
- **Two things can get round the limit.** A second worker starts if the lock file is removed, and two kilns may share a switch as `localhost:7302` and `127.0.0.1:7302`.

## 2027-01-07, a second look

The program hasn't changed since the review above, so its bugs stand, and aren't repeated here.

**Tried.** The built program on a real terminal, with Ctrl-Z, Ctrl-S and a hangup, and under `nohup`. Pausing it, and killing and restarting it while busy. Devices that hang, drip, flood, cut their answers short or reboot, each beside a good kiln, which was never harmed. In a copy, on the tests' pretend kilns: thermometers that are coarse, noisy or lagging, some 1,200 firings with one or two stray readings, a kiln losing both devices at once, two firings in a row, and about 450 random studios, 300 of them with heating from 150 to 3,000, turns from 1 to 60 seconds and other rooms. The limit always held, and nothing panicked.

Kiln a, the glass, "the day" and "the fuse" are TICKET.md's.

### Bugs

**1. Ctrl-Z can freeze the worker with a heater on, if a script started it.**
- Input: a start.sh of `#!/bin/sh`, `tmp/main shop` and an `echo`, run from bash in a terminal. Type the day's request, with kiln a at 470. Press Ctrl-Z while the heater is on, and type `ls /nonexist` at the prompt that comes back.
- Right: the firing carries on. NOTES.md says that Ctrl-Z changes nothing, and the terminal is where a glassblower would type "piece added".
- It did: carried on after the Ctrl-Z, but was suspended by the typing (`ps` shows `T`). It sent no more orders, and printed nothing. The heater stayed on, and the kiln went from 477 to 530 in the seven minutes until `fg`. Only the kiln's own cutoff would have ended that.
- It's a race: one typed command froze it in 6 of 11 tries. Started with no script, it carried on.

**2. A load that gets far too hot, or cools too quickly, while the worker is held up never gets an alarm.**
- Input: kiln a at 482, and `{"kiln": "a", "safe_cooling": 15, "program": [{"rate": 333, "to": 482, "soak_minutes": 600}]}`. Send the built program SIGSTOP, and SIGCONT eight minutes later. Every device works.
- Right: an alarm once it reads the kiln again. NOTES.md has alarms for being three ripples too hot, which is 19°, and for losing two ripples more than is safe, which is 12.7°. It says that the program carries on from the real temperature, but not that those alarms are skipped.
- It did: printed nothing in the five turns that followed. With the heater on, the kiln was at 542, which is 60° too hot. With it off, the load had lost 18° where 2° is safe. Nor was anything printed after the `fg` in bug 1. A failed device at least has its own alarm, but here nothing tells the owner that the glass may be spoiled.

**3. One stray reading of about 13° ends a working kiln's firing, as "heating far too slowly".**
- Input: the fuse, with a thermometer that reads in whole degrees. In the first ramp, a single reading is 13° too high. The built program was given 27, 28, 41, 28, 28.
- Right: the firing goes on, as it does if that reading is missing, or 30° too high. The kiln matches its figures, so rule 9 says that it's never called too slow.
- It did: printed `ALARM: the kiln is heating far too slowly`, and "brought down early, and left to cool from 28 C". That was 2 of 8 tries. On the pretend kilns, the same reading at 100 minutes ended the fuse at 391.
- Of 25 random moments in that ramp, 13° too high ended it in 10, 12° too high in 4, and 13° too low in 6. With quarter degrees, 13° too high ended it in 2, or in 22 if it came after a minute's silence.
- Plain noise does it too, with short turns. With a standard deviation of 1.5° and turns of 1 or 2 seconds, all six fuses ended below 90°. With turns of 5 or 10 seconds, all six finished.

### For the owner to decide

These gaps are named in README.md, and the review above didn't list them.
- **A hot load whose thermometer is dead at a restart is never called hot.** At 520, with an empty program, it waited with no heat. When the thermometer came back two hours later, it was "finished" at 294, with 9 of its 60 minutes, and having lost 42° more than is safe. A stop drops it at once. Either way, the only alarm is the thermometer's.
- **An overheated load isn't caught at `from` without its thermometer.** At 430 minutes into the fuse, both devices go silent with the heater on, and only the switch comes back, 20 minutes later. The worker printed "annealing at 482 C for 60 min", but let the load fall straight through. The glass had 9 minutes, and the alarm for a missed soak did come.
