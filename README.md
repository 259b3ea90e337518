# motorid

motorid is for a bike workshop that has to fit a new controller to a hub motor with unmarked wires. It
gently powers the motor's coils and watches its three position sensors, to find out how they're wired.
Then it builds a commutation table, which says which coils to power at each position, and tests that
table by spinning the wheel. If a sensor, a winding or a plug has failed, it names the part instead.

The motor is simulated, and nothing here has been tried on real hardware. Most of the options scramble or
damage that motor, and the test has to find out what they did.

## Running it
    $ stet build
    $ tmp/main --phases vuw --halls wuv --inverted h2 --late h1 12 --late h3 -7.5
    Windings
      A   ok, 200 mΩ
      B   ok, 200 mΩ
      C   ok, 200 mΩ

    Wiring
      Powering A, C, B in turn drives the wheel forward.
      H1  goes with C, normal, 12.0° late
      H2  goes with B, inverted, in line
      H3  goes with A, normal, 7.5° early

    Commutation table
      H1 H2 H3  Coils  Switch
      0  0  0   B+ C-  12.0° before the edge
      0  0  1   A+ C-  7.5° after the edge
      0  1  0   off    impossible pattern
      0  1  1   A+ B-  at the edge
      1  0  0   B+ A-  at the edge
      1  0  1   off    impossible pattern
      1  1  0   C+ A-  7.5° after the edge
      1  1  1   C+ B-  12.0° before the edge

    Spin test
      The wheel went forward through 360 edges, all in order.
      It reached 201 edges a second, on 0.10 to 1.26 A.

    Table accepted. Every sensor and winding passed its tests.

A, B and C are the controller's power wires, H1 to H3 are its sensor inputs, and u, v and w are the
motor's windings. The angles are electrical. The test simulates about half a minute, and runs in a few
hundredths of a second. `--help` lists every option, and these are the main ones:

- **Damage.** Try `--stuck-low h2` for a dead sensor, `--corroded a 100` for a plug that adds 100 mΩ, or
  `--open b --after 20s` for a winding that breaks during the test.
- **`--limit AMPS`** sets the current at which the power is cut, from 0.1 to 30 A. The default is 8 A.
- **`--controller TABLE`** finds a hookup, which is a way to plug the motor into a controller whose table
  is fixed. Give it `120`, `60`, or the data sheet's six rows, such as
  `101:yg,100:yb,110:gb,010:gy,011:by,001:bg`. The digits are the levels of the yellow, green and blue
  sensor pins, and current goes in by the first letter's power pin and out by the second's. Such a
  controller can't apply corrections, so there's no hookup if one is over 15.0°. A hookup is tried in a
  second spin, and if that fails there's no table either. Under a limit of 7 A, a healthy motor may fail it.
- **`--tries N`** allows up to N tries, from 1 to 5, and the default is 1. A table ends the tries, even with
  no hookup, and so does passing the current limit. Damage stays, and `--after` counts from the start of the
  first try. The report and the exit code are the last try's, after a line for each earlier one.

The command exits with 0 for an accepted table, 1 for no table, 2 for a wrong option, 3 if the report
couldn't be written, and 4 for a table with no hookup.

## What it can miss
- **Take the chain off a rear wheel first.** The wheel is taken to turn equally freely both ways. Dragging
  the pedals shifts every correction with no warning, by 4.4° for 0.5 N·m of drag.
- **"ok" only compares a wire with the other whole ones,** so it can be said of 1199 mΩ beside a short.
- **Three windings that are shorted alike, or three plugs that are corroded alike, look like another motor,**
  unless that happens after the first measurement, about 1.5 seconds in. They're printed as ok and can get a
  table. If they're too weak for one, the lock or the brake is suspected.
- **A short of under 20% of a winding's turns can pass,** and shift the corrections, by 3.2° at 18%.
- **A plug that adds about 10 Ω or more looks like an open winding.**
- **Cogging isn't simulated,** and could shift the corrections or cost the table. The simulator has one kind
  of direct-drive motor, and no ammeter noise.
- **A fault that comes and goes can fail one try and miss the next,** so read any "Try 1 failed" line. A
  sensor's passing glitch before the sweeps, or in the run-up to one, isn't noticed.
- **A failure late in the test can go unreported.** The table and any hookup are then right for the motor as
  it was. At the default limit, the test can miss:
  - a sensor that sticks in the last 6 seconds, or 6.5 with a hookup
  - a sensor that starts to flicker, or two that start to touch, in the last 7.5 seconds, or 8 with a hookup
  - a wheel that's blocked after the last spin, or locked too late to use up the lock's play
  - winding B or its plug in the last 1.5 seconds.
- **A plug that gets worse and then recovers** is refused if it could have put a correction over 1° out, but
  it's only named if two winding tests see it. A spell that's slight or misses the sweeps leaves no sign.
  - The 1° was tested with one spell of one plug, on wheels up to 2.7 times as heavy as the usual one. An
    error of 1.1° was seen at 3.5 times, and 1.6° at 5 times. Several spells that move an edge alike in each
    turn could pass too.
  - With three badly corroded plugs, a wheel that's twice as heavy keeps swinging even with no spell. One
    such motor in thousands passed 1.1° out.
  - The check errs on the safe side. A plug that changes can cost a table that was only 0.5° out. So, rarely,
    can a rotor that keeps swinging, as it may with those plugs or with a wheel over ten times as heavy.

## How it works
One try, in src/identify.stet, measures the windings a pair of wires at a time. It then sweeps the rotor
slowly forward, backward and forward again, to see where the sensors switch. It builds the table, spins the
wheel with it, tries any hookup, and measures the windings again. After a failure, src/diagnosis.stet looks
for the cause, and src/tries.stet decides on another try. NOTES.md has the exact rules.

## What's proved
`stet prove` proves these, whatever the motor does.

- **The current.** A reading above the limit is followed by a cut. Nothing is powered again, and there's no
  table. The tries always end without a crash, and leave the motor without power. Being killed isn't covered,
  so a real board would need a watchdog.
- **The positions.** A table needs forward and backward sweeps that agree on six distinct positions, a second
  forward sweep that repeats the first, and a wheel that was seen to follow them. It has rows for just those
  six patterns, and no other pattern was read from the end of the sweeps to the end of that try.
- **The coils.** Each row has the correction that the sweeps gave, and the coils with the most forward torque
  for an ideal motor in the wire order that they used. That table has spun the wheel, which was seen to go
  forward, and the report prints its coils. A sensor edge takes at most one lookup, and no try uses the heap.
- **The resistances.** A table needs a winding test before the sweeps and another after the last spin. In each,
  no wire had under 80% of another's resistance. They were within 20% of the reported resistances, which the
  sweeps allowed for, and in the same proportions to within 2%.
- **Blame.** A part or a contact is only named if two tests in a row found alike. The line of every part that
  an earlier try named is in the report.
- **The hookup.** It gives each wire and sensor its own pin, and the controller then powers the table's coils
  at all six positions. It's only reported with a table, after it has turned the wheel forward itself. Another
  kind of controller is only called for if none of the 36 ways fits.
- **The tries.** There are never more than you allow, and only a table or passing the limit ends them early.
  A table and its figures come from one whole try. If that's a later one, no pair of wires was over 20% from
  what the very first winding test measured. If that test passed, no wire is reported under 80% of it either.
- **The wait.** Every winding test but the very first, and the second spin, come after the stand's roller has
  shown the wheel still. A wait for that takes 3 to 30 seconds.

Some rules are proved only of the step that decides them, and it's only tested that the step gets the right
figures and that its answer is printed. Those are that equal windings aren't blamed for small errors of
measurement, that a winding which conducts isn't failed for its resistance, the 15.0° bound, and the choice
among hookups. The suggested kind of controller, and the sensor to invert, are checked on every call.

## What's only tested
- A healthy motor gets its table and hookup, even with a heavy wheel or after trouble that has settled. A
  program that refused every motor would pass the proofs.
- The measurements are right and complete, so the wiring and corrections are true of the motor. That's tried on
  all 288 wirings, with sensors up to 25° out of place.
- A bad plug leaves the corrections within 1°, and a steady one isn't taken for one that recovered.
- A blocked wheel, or an impossible pattern during a sweep, is noticed. The right findings count as alike, and
  the right part is named and no other. Every kind of damage is tried at drawn moments and limits.
- The wheel really has stopped when the roller says so. A spin lasts its 360 edges, and switches the coils at
  the right moments.
- The options are read correctly, and the rest of the report is printed correctly. A motor that doesn't fit
  always has a kind of controller and a sensor to suggest. Reading the options and writing the report aren't
  proved free of crashes, but the motor has no power then.

`stet test --scripts` runs the tests, and tries 2,200 drawn motors on the built program. Some faults show in
only one motor in thousands, so run slow/many_motors.sh, which tries 110,000, after changing a measurement.
