# Notes

## Rules that must always hold
1. I only get a table if the forward and backward sweeps agree on six distinct positions.
2. The test current is cut as soon as it passes the limit, and doesn't come back on. That try is the last.
3. A blocked wheel or an impossible sensor pattern never gives me a guessed table. A try that reads an
   impossible pattern after its sweeps gives no table, though a later try still can.
4. A table that I get turns my wheel forward, with the right coils at each position.
5. The motor is left without power, however the test ends.
6. A sensor or a winding that works is never reported as failed, whatever the state of the plugs.
7. A bad contact never puts a correction in my table more than 1° out, even if it recovers. This comes
   first, even if it costs a swinging rotor its table, since that looks just like a plug that recovered.
8. I only get a hookup along with an accepted table, and after that very hookup has spun the wheel. Wired
   as printed, my controller turns the wheel forward, with the right coils at each position.
9. I'm only told that I need another kind of controller if none of the 36 ways fits.
10. I never get more tries than I asked for, and none after a table.
11. A table or a hookup that I get passed one whole try, and all of its figures come from that try.
12. A later try never gives me a table if the resistances have moved too far from those of the first try's
    opening winding test. Once its own winding test has passed, it's refused as a change of resistance if:
    - in its opening or closing test, a pair of wires differs from then by over 20% of the higher
      resistance, up or down. That goes for each pair that the first test measured, whether or not it
      passed, and so not for one that was open or that it didn't get to.
    - in its opening test, a wire has under 80% of the resistance that it had, if the first test passed.
13. Every part that any try named is named in my report.

## Other rules
### The stand and the current
- The stand's roller says only whether the wheel went forward, went backward or stood still. That decides
  which way is forward, since coils and sensors can't, and tells a blocked wheel from dead sensors.
- The test current is half the limit, and at most 4 A. Below a limit of about 2.5 A the simulated wheel may
  not follow well enough for a table. A sensor that's 40° or more early or late can need a little more.
- Damage that appears during the test may take the current past the limit, and then isn't named. One
  fault can do that under a limit of 7.5 A, and two or three shorted windings can at 8 A too.
- The wheel is left to stop after each spin, before each retest and before each later try. That takes
  3 s, or until the roller has stood still for a quarter of a second. If it's still moving at 30 s, the
  try is refused as never having settled.

### Windings and plugs
- A resistance only counts once the wheel has stood still, and the current has stayed within 1%, for
  about a quarter of a second. If that takes over about ten seconds, there's no table and no blame.
- The ammeter reads whole milliamps, so beside a badly corroded plug or under a low limit, a printed
  resistance can be a few mΩ out.
- A pair of 10 Ω or more is open. There's no lowest resistance.
- There's no table if a wire has under 80% of the highest resistance. Then a winding is shorted if it
  has under 70% of the highest inductance. Of the other wires, one has a bad contact if the lowest of
  them has under 80% of its resistance, and the rest are ok. A plug that's less corroded than that gets a
  table, and its resistance is printed as part of its winding's.
- Telling a short from a bad contact takes a test current of 0.1 A, so a limit of about 0.25 A. With
  less, the resistances are just called uneven, and nothing is named.
- A try is refused as a change of resistance if its opening and closing winding tests differ, by over 20%
  of the higher resistance in one wire, or by over 2% in the ratio of two wires. That alone names no
  winding or contact, since either test could be the wrong one.
- A try that has passed everything else is refused in the same way if its sweeps show signs of a plug that
  recovered. One sign is how far a correction would move if it came from later readings of its edge. The
  other is how far apart the wires' currents were, where 1% counts as 0.5°. The two may add up to 0.9°,
  and the currents may be 1.4% apart. One half turn in four is let off that.

### Sweeps and sensors
- Bad windings or a blocked wheel end the test before the sensors are judged.
- Sweeps agree if each edge's forward reading is 0° to 90° past its backward one, those six gaps are
  within 6° of each other, and each edge repeats to within 3° on the second turn.
- After the backward sweep, a second forward one has to repeat the first to within 1°. So a brake that
  starts to rub during the sweeps gives no table, unless it's too light to move an edge by that much.
  Then a correction can be 0.6° out.
- There's no table if a correction is over 45°, or a position is under 5° wide.
- A sensor that's 60° out of place looks just like an inverted one on another winding, so the wiring
  with the smallest corrections is printed. Three sensors that are 35° late are printed as 25° early
  and inverted, on other windings. The coils switch at the same angles either way.
- Two sensors that always read alike are bridged, unless they switch every half turn, to within 3°
  plus the rotor's drift. Then they just sit at the same angle, which gives no table and no name.
  Bridged sensors that are never high together are reported as stuck low.
- 000 and 111 aren't impossible in themselves, since an inverted sensor gives them. After the sweeps,
  the two patterns that they didn't see are impossible.

### Spins and hookups
- The spin test goes up to a quarter of the supply voltage. It fails on an edge that's out of order,
  a second with no edge, or a current over 80% of the limit.
- `--controller` takes `120`, `60`, or the six rows of one of those tables in any order, perhaps with its
  power pins, its sensor pins or both swapped about. Rows are in lower case, with a comma and no space
  between them. Anything else is a wrong option.
- A hookup fits if the controller then powers the same coils as the motor's table at all six positions. If
  several fit, it's the one with A on yellow. If none does, the report names the kind of controller that
  would, and the lowest-numbered sensor whose inversion would let the given one fit. A correction of over
  15.0° is reported in place of any of that.
- A hookup's spin comes after the first spin, and before the closing winding test. It uses the controller's
  own table through the hookup, and switches right at each edge. It has the first one's length and checks,
  and its figures aren't printed. If it surges and the retests find nothing, the report puts that down to
  the controller's table.
- At the default limit, a healthy motor with a fitting hookup and corrections within 15.0° gets that hookup.

### Failures and tries
- After a failure, the winding test and the sweeps are run again up to four times to find the cause,
  unless the limit was passed, the wheel never stopped or only the resistance changed. A retest never
  gives a table. A part or a contact is only named if two tests in a row blame it, so a fault that comes
  and goes gives that try no table and no name.
- A try is the whole test, with its retests and any hookup. The other rules above are about one try.
- An earlier try's line has the rest of its "No table:" line. Under that come the lines of its Windings or
  Sensors section that say "FAILED" or "bad contact", with no heading. A blank line follows them all.
