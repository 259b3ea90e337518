# motorid

Finds out how an unlabeled hub motor's power and sensor wires are connected, then builds and tests
the commutation table that turns it smoothly.

The motor is simulated. The options scramble or damage it, and the identifier has to find that out
from three Hall sensors, an ammeter and the direction in which the wheel moves.

## Running it
Build it with `stet build`, which writes tmp/main.

    $ tmp/main --phases vuw --halls wuv --inverted h2 --late h1 12 --late h3 -7.5
    Windings
      A   ok, 200 mΩ
      B   ok, 200 mΩ
      C   ok, 200 mΩ

    Wiring
      Powering A, C, B in turn drives the wheel forward.
      H1  goes with C, normal, 12.0° late
      H2  goes with B, inverted, in line
      H3  goes with A, normal, 7.5° early

    Commutation table
      H1 H2 H3  Coils  Switch
      0  0  0   B+ C-  12.0° before the edge
      0  0  1   A+ C-  7.5° after the edge
      0  1  0   off    impossible pattern
      0  1  1   A+ B-  at the edge
      1  0  0   B+ A-  at the edge
      1  0  1   off    impossible pattern
      1  1  0   C+ A-  7.5° after the edge
      1  1  1   C+ B-  12.0° before the edge

    Spin test
      The wheel went forward through 360 edges, all in order.
      It reached 201 edges a second, on 0.10 to 1.26 A.

    Table accepted. Every sensor and winding passed its tests.

A, B and C are the controller's power wires, H1 to H3 are its sensor inputs, and u, v and w are the
motor's windings. The printed angles are electrical. `--help` lists every option.

    tmp/main --stuck-low h2          # names the failed sensor
    tmp/main --open b --after 20s    # a winding breaks during the spin test
    tmp/main --corroded a 100        # a plug adds 100 mΩ, and is named as a bad contact
    tmp/main --lock 10               # the ring lock was left on
    tmp/main --pinched --limit 5     # a short in the cable, so the current is cut

The current limit is 8 A, unless `--limit` sets another from 0.1 to 30 A.

It exits with 0 for an accepted table, 1 for no table, 2 for a wrong option, 3 if the report couldn't
be written, and 4 for a table with no hookup. A whole test simulates about 28 seconds, or 34 if it
tries a hookup, in a few hundredths of a second. A wheel that's heavier or runs more freely takes longer,
as it gets up to 30 seconds to stop after each spin.

## A controller with a fixed table
Most replacement controllers can't load a table. `--controller` says how to plug the motor into one.
Give it `120`, `60`, or the six rows from the data sheet:

    120 means 101:yg,100:yb,110:gb,010:gy,011:by,001:bg
    60 means  111:yg,110:yb,100:gb,000:gy,001:by,011:bg

The digits are the levels of the yellow, green and blue sensor pins. Current goes in by the first
letter's power pin, and out by the second's. With `--controller 60`, the report above goes on:

    Hookup
      A to blue, B to green, C to yellow
      H1 to yellow, H2 to green, H3 to blue
      The controller's table turned the wheel forward, switching up to 12.0° out.

With `--controller 120`, none of the 36 ways fits that motor:

    No hookup: this motor needs a 60° controller.
    Use one, or invert the signal of H2.

Such a controller can't apply corrections, so there's no hookup if one is over 15.0°. A hookup is tried
in a second spin before it's printed, and if that fails there's no table either. Under a limit of 7 A,
even a healthy motor may surge in that spin.

## Trying again
A brake that starts to rub during the test, or a plug that gets slightly worse, can cost you the table.
With `--tries N`, the wheel is left to stop and the whole test starts again, up to N tries in all. N is
from 1 to 5, and 1 by default. The report and the exit code are the last try's:

    $ tmp/main --brake 0.5 --after 10s --tries 3
    Try 1 failed: the sweeps didn't agree on where the positions are.

    Windings
      A   ok, 200 mΩ
    ...

Any part that an earlier try named is listed under its line:

    Try 1 failed: the sensors failed their test.
      H1  FAILED: switches erratically
    Try 2 failed: the wheel didn't turn freely.

A table ends the tries, even with no hookup. **So does passing the current limit,** since the current
never comes back on after that.

It's the same motor throughout, so `--after` counts from the start of the first try, and damage stays.
A later try is refused if a wire has under 80% of the resistance that it had in the first try's opening
winding test, provided that test passed. Passed or not, it's also refused if a pair of wires that the
test measured has since changed by over 20% of the higher resistance, up or down.

## What it can miss
**Take the chain off a rear wheel before you test it.** The wheel is taken to turn equally freely both
ways, and with the chain on it drags the pedals when it goes backward. Then the table is still accepted,
with no warning, but every correction is shifted: 0.5 N·m of drag puts them 4.4° out.

**Three windings that are shorted alike from the start, or three plugs that are corroded alike, look
like another motor.** They're printed as ok, and can get a table. If the windings are too weak for one,
the lock or the brake is suspected. The same goes if that happens before the first pair of wires has been
measured, which takes about 1.5 seconds.

**A fault that comes and goes can fail one try and miss the next.** Then the "Try 1 failed" line, with
any part that's named under it, is the only sign of it.

**A failure late in the test can go unreported.** The table and any hookup are then right for the motor
as it was. If a hookup is tried, its spin catches what went wrong after the first one, and the gap comes
at the end of the longer test. At the default limit, these can be missed:
- A sensor that sticks in the last 6 seconds, or 6.5 with a hookup. The wheel has almost stopped by
  then, and may never reach the position where that sensor gives an impossible pattern.
- A sensor that starts to flicker, or two whose wires start to touch, after the last spin. That's the
  last 7.5 seconds, or about 8 with a hookup. Those needn't give an impossible pattern at all.
- A wheel that's blocked after the last spin, or locked too late to use up the lock's play.
- Winding B or its plug in the last 1.5 seconds, while the other two are measured.

**A plug that gets worse and then recovers** is refused as a change of resistance if it could have put a
correction over 1° out. It's only named if two winding tests see it. No option does this, and these limits
remain:
- A spell that's too slight to matter, or that misses the sweeps, can pass with no sign.
- The 1° was tested with one spell of one plug, on wheels up to 2.7 times as heavy as the usual one. A
  heavier wheel makes more of a slight spell: 1.1° was seen at 3.5 times, and 1.6° at 5 times. Several
  spells that move an edge alike in each turn could pass too.
- A wheel that's about twice as heavy, with three badly corroded plugs, keeps swinging even with no spell.
  One such motor in thousands passed 1.1° out.
- The check errs on the safe side. A plug that changes can cost a table that was only 0.5° out. So, rarely,
  can a rotor that keeps swinging, as NOTES.md explains.

A plug that adds about 10 Ω or more looks like an open winding. `--corroded` can't add that much.

## How it works
src/identify.stet runs these steps against the port in src/board.stet, in integer arithmetic.

1. **windings** ramps a small current through each pair of wires, and measures its resistance
   once the wheel is still. If the resistances are uneven, it also times the current's rise. That
   gives the inductance, which a short lowers and a bad contact doesn't.
2. **sweep** drags the rotor two electrical turns forward, backward and forward again, and notes
   where the sensors switch. Each wire's voltage is in proportion to its resistance, so that a
   slightly corroded plug doesn't bend the field.
3. **positions** compares the sweeps. The average of the first two cancels friction and the sensors'
   hysteresis, and the third shows that the forward friction is still the same.
4. **commutation** makes a table with a slot for each of the eight sensor patterns.
5. **spin** drives the wheel. At each edge, **commutator** looks up one row, and sets timers for its
   corrections.
6. With `--controller`, **hookup** looks for a way that fits. If there's one, the wheel is left to stop,
   and **spin** drives it again with the controller's table.
7. The windings are measured once more, and compared with the first time. The sensors are watched until
   the end, even while the wheel coasts.
8. **recovered_plug** goes back over the sweeps for signs of a plug that was worse in between: wires whose currents
   were uneven, or an edge that moved from one turn to the next.

That's one try, and src/tries.stet repeats it. All that it passes from one to the next is the first try's
opening winding test.

## What's proved
These hold whatever the board reports. The sweeps, spins and measurements that they speak of are those
of one try.

1. **Agreement.** A table is accepted only if the forward sweep saw six distinct patterns that three
   sensors can give, and the backward sweep saw the same in reverse. Each edge's two readings are at
   most 90° apart, and those gaps are within 6° of each other. A second forward sweep repeated the
   first to within 1°. Recording each sweep's six edges is only tested.
2. **The limit.** A reading above the limit is followed by a cut. Nothing is powered again, in that try
   or another, and there's no table.
3. **No guesses.** A sweep counts only if the wheel was seen to follow it at all twelve checks. A table
   has rows for just the six patterns that were seen. It has spun the wheel, and the wheel was seen
   to go forward.
4. **The right coils.** Each position begins halfway between the two sweeps' readings of its edge. Its
   row has that correction, and the coils with the most forward torque there, for an ideal
   three-phase motor in the wire order that the sweeps used. A spin only powers the coils of the
   latest pattern's row, or a neighbor's where a correction calls for that. The report has a line for
   each pattern, with the coils of that same table.
5. **No power.** Whether the motor passes or fails, it's left without power. The test always ends, and
   nothing in it can crash, including the simulator. Being killed isn't covered, so a real board
   would need a watchdog.
6. **Blame.** A part or a contact is only named if two tests in a row found alike. That a working part
   is never blamed is only tested, apart from these pieces. The wires are measured in pairs.
   - A resistance only counts if the last look at the wheel found it still. †
   - A winding isn't called open if a pair with it has a resistance. †
   - If every pair has one, a winding is only failed for its inductance, and never when the pairs'
     inductances are within 10% of each other. †
   - A contact is only blamed if a good wire has under 80% of its resistance, and never when the pairs'
     resistances are within 5% of each other. †
7. **Contacts.** A table is accepted only if the sweeps allowed for the reported resistances, and the
   windings were measured again after the last spin. In every measurement:
   - each winding had at least 80% of the highest one's resistance
   - each differed from its reported resistance by at most 20% of the higher of the two
   - any two were in the reported ratio, to within 2%

   The sweeps were also checked for signs of a plug that recovered. That all this keeps the corrections
   within 1° is only tested, with plugs that corrode, or get worse and recover, at drawn moments and limits.
8. **Impossible patterns.** A table is accepted only if it has a row for every pattern that was read
   from the end of the sweeps to the end of its try. That one during a sweep is noticed is only
   tested. A passing glitch before the sweeps, or in the run-up to one, isn't noticed.
9. **The hookup.** It gives each wire and each sensor its own pin, and the report lists those pins. At
   each of the accepted table's six patterns, the given controller then powers that row's coils.
   - If a way with A on yellow fits, the hookup has A on yellow. †
10. **Its trial.** A hookup is only reported with an accepted table, and after a spin in which the wheel
    was seen to go forward. That spin only powered the coils that the controller would, through that
    hookup, at the latest pattern. A table with no hookup had no second spin.
11. **No hookup.** Another kind of controller is only called for if none of the 36 ways fits.
    - A motor is turned down for its corrections just when one is over 15.0°. †
    - The suggested kind of controller fits, and so would yours with the suggested sensor inverted.
      Both are checked on every call, and it's the lowest-numbered sensor that would do. †
12. **Tries.** There are never more than `--tries` allows, and none after a table. Only a table or a
    refusal for passing the limit leaves any unused.
13. **One whole try.** The resistances, positions, table, spin figures and hookup that go to the report
    are those that the last try found, and that try passed. If the very first winding test passed, none
    of those resistances is under 80% of what it was then.
14. **Changed pairs.** If a later try gives a table, each pair's resistance in both of its winding tests
    was within 20% of any that the very first winding test left, whether or not that passed. That a
    winding test leaves every pair that it measured is only tested.
15. **Named parts.** The report begins with the earlier tries, and that part has the line of every winding,
    contact and sensor that one of them named. What those lines say and where they stand is only tested,
    as is the last try's own list.

† This is proved just of the step that decides it. That the step gets the right figures, and that its
answer is the one in your report, is only tested.

A wait for the wheel to stop takes 3 to 30 seconds, and the test only goes on if the roller then showed
it still. Such a look at the roller comes before the second spin, and before every winding test but the
very first. Also, an edge takes at most one lookup, a whole spin takes at most 361, and the test never
uses the heap.

## What's only tested
- That a healthy motor gets a table, and at the default limit its hookup. A program that refused every
  motor would pass the proofs.
- That the sweeps record the right angles and find the right wire order, and that a sweep's second
  turn has to repeat its first. So that the wiring and corrections are true of the motor is tested,
  on all 288 wirings, with sensors up to 25° out of place.
- That the resistances and inductances are measured correctly, with the wheel still throughout.
- That the resistances, the wiring, the corrections and the refusals are printed correctly, and that
  `--limit` is converted to milliamps correctly.
- That `--controller` reads just the right tables, and that the reasons for no hookup are printed
  correctly.
- That the wheel really has stopped when the roller says so, that the wait is no longer than it needs, and
  that a heavy or free-running wheel gets its table and hookup.
- That a motor whose plugs don't change isn't taken for one whose plug recovered.
- That a motor that doesn't fit always has a kind of controller and a sensor to name. That's tried on
  every wiring with every controller.
- That a motor whose trouble has settled gets its table in another try, and that the earlier tries' lines
  are printed correctly.
- That a spin lasts its 360 edges, and that the coils switch at the right moment, so that the
  corrections make the motor run smoothly.
- That a blocked wheel is noticed, that the right part is named and no other, and which findings
  count as alike. Every kind of damage is tried at drawn moments and limits, including a rubbing
  brake, a lock with play and two faults at once.

`stet test --scripts` tries 2,200 drawn motors on the built program. Some faults show in only one motor
in thousands, so run slow/many_motors.sh, which tries 110,000, after changing how anything is measured.

Before and after the test, when the motor has no power, a few operations in reading the options and
writing the report are checked at run time. The simulator has one kind of direct-drive motor, with no
cogging or ammeter noise. Nothing here has been tried on real hardware.
