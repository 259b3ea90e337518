# Notes

## Open questions about the spec
- Should a motor whose plugs never change keep its table, even if its corrections may be over 1° out?
  With a heavy wheel and three badly corroded plugs, or a wheel over ten times as heavy, the rotor can
  still be swinging during a sweep. That looks just like a plug's bad spell. Rule 7 is kept, so such a
  motor is now and then refused as a change of resistance.

## Rules that must always hold
1. I only get a table if the forward and backward sweeps agree on six distinct positions.
2. The test current is cut as soon as it passes the limit, and doesn't come back on. That try is the last.
3. A blocked wheel or an impossible sensor pattern never gives me a guessed table.
4. A table that I get turns my wheel forward, with the right coils at each position.
5. The motor is left without power, however the test ends.
6. A sensor or a winding that works is never reported as failed, whatever the state of the plugs.
7. A bad contact never puts a correction in my table more than 1° out, even if it recovers.
8. A try gives me no table if it read an impossible pattern after its sweeps. A later try still can.
9. Wired as printed, my controller turns the wheel forward, with the right coils at each position.
10. I only get a hookup along with an accepted table, and after that very hookup has spun the wheel.
11. I'm only told that I need another kind of controller if none of the 36 ways fits.
12. I never get more tries than I asked for, and none after a table.
13. A table or a hookup that I get passed one whole try, and all of its figures come from that try.
14. A later try never gives me a table if a pair of wires has changed by over 20% since the first try's
    opening test measured it.
15. Every part that any try named is named in my report.

## Other rules
- The stand's roller says which way is forward, since coils and sensors can't. It says only whether the
  wheel went forward, went backward or stood still, which also tells a blocked wheel from dead sensors.
- The wheel is taken to turn equally freely both ways.
- The limit is 8 A, unless `--limit` sets another from 0.1 to 30 A. The test current is half the limit,
  and at most 4 A. Below a limit of about 2.5 A the simulated wheel may not follow well enough for a
  table. A sensor that's over 40° late can need a little more.
- There's no lowest resistance. The wires are only compared with each other.
- There's no table if a wire has under 80% of the highest resistance. Then a winding is shorted if it
  has under 70% of the highest inductance. Of the other wires, one has a bad contact if the lowest of
  them has under 80% of its resistance, and the rest are ok.
- Telling a short from a bad contact takes a test current of 0.1 A, so a limit of about 0.25 A. With
  less, the resistances are just called uneven, and nothing is named.
- A pair of 10 Ω or more is open.
- The ammeter reads whole milliamps, so beside a badly corroded plug or under a low limit, a printed
  resistance can be a few mΩ out.
- There's no table if a winding's resistances before the sweeps and after the last spin differ by over
  20% of the higher one, or if the ratio of two wires' resistances changes by over 2%. That alone
  names no winding or contact, since either measurement could be the wrong one.
- A try that has passed everything else is also refused as a change of resistance if its sweeps show signs
  of a plug that was worse for a while. One sign is how far a correction would move if it came from later
  readings of its edge. The other is how far apart the wires' currents were, where 1% counts as 0.5°. The
  two may add up to 0.9°, and the currents may be 1.4% apart. One half turn in four is let off that.
- A plug that's only slightly corroded still gets a table, unless it changes during the test. Its
  resistance is printed as part of its winding's.
- A resistance only counts once the wheel has stood still, and the current has stayed within 1%, for
  about a quarter of a second. If that takes over about ten seconds, there's no table and no blame.
- The wheel is left to stop after each spin, before each repeat and before each later try. That takes
  3 s, or until the roller has stood still for a quarter of a second. If it's still moving at 30 s, the
  try is refused as never having settled.
- Bad windings or a blocked wheel end the test before the sensors are judged.
- Sweeps agree if each edge's forward reading is 0° to 90° past its backward one, those six gaps are
  within 6° of each other, and each edge repeats to within 3° on the second turn.
- After the backward sweep, a second forward one has to repeat the first to within 1°. So a brake that
  starts to rub during the sweeps gives no table, unless it's too light to move an edge by that much.
  Then a correction can be 0.6° out.
- There's no table if a correction is over 45°, or a position is under 5° wide.
- A sensor that's 60° out of place looks just like an inverted one on another winding, so the wiring
  with the smallest corrections is printed. Three sensors that are 35° late are printed as 25° early
  and inverted, on other windings. The coils switch at the same angles either way.
- Two sensors that always read alike are bridged, unless they switch every half turn, to within 3°
  plus the rotor's drift. Then they just sit at the same angle, which gives no table and no name.
  Bridged sensors that are never high together are reported as stuck low.
- 000 and 111 aren't impossible in themselves, since an inverted sensor gives them. After the sweeps,
  the two patterns that they didn't see are impossible.
- The spin test goes up to a quarter of the supply voltage. It fails on an edge that's out of order,
  a second with no edge, or a current over 80% of the limit.
- After a failure, the winding test and the sweeps are repeated up to four times to find the cause,
  unless the limit was passed, the wheel never stopped or only the resistance changed. A repeat is part
  of the try that failed, and never gives a table. A part or a contact is only named if two of these
  tests in a row blame it, so a fault that comes and goes gives that try no table and no name.
- Damage that appears during the test may take the current past the limit, and then isn't named. One
  fault can do that under a limit of 7.5 A, and two or three shorted windings can at 8 A too.
- `--controller` takes `120`, `60`, or the six rows of one of those tables in any order, perhaps with its
  power pins, its sensor pins or both swapped about. Rows are in lower case, with a comma and no space
  between them. Anything else is a wrong option.
- A hookup gives each power wire and each sensor its own pin. It fits if the controller then powers the
  same coils as the motor's table at all six positions. If several fit, it's the one with A on yellow.
- There's no hookup if the table's largest correction, either way, is over 15.0°, whether or not one
  fits. Otherwise, if none fits, the report names the kind of controller that would, and the
  lowest-numbered sensor whose inversion would let the given one fit.
- A hookup is tried once the wheel has stopped after the first spin, and before the last winding test.
  This second spin uses the controller's own table through the hookup, and switches right at each edge.
  It has the first one's length and checks, and its figures aren't printed. With no hookup to try,
  there's no second spin.
- If the second spin fails, there's no table either, and the cause is sought as after any failure. If it
  surged and the retests find nothing, the report puts that down to the controller's table.
- At the default limit, a healthy motor with a fitting hookup and corrections within 15.0° gets that
  hookup. Under a limit of 7 A it may surge instead.
- `--tries` takes a whole number from 1 to 5, and is 1 by default. A try is the whole test, with its
  search for a cause and any hookup, and the other rules above are about one try. After one with no
  table, the wheel is left to stop before the next. A table ends the tries, even with no hookup.
- It's the same motor in every try. `--after` counts from the start of the first, and damage stays.
- If the first try's opening winding test passed, each later try's is compared with it, when that passes
  too. A wire with under 80% of the resistance that it had then refuses that try, as a change of
  resistance.
- The resistance of each pair of wires in the first try's opening test is kept too, whether or not that
  test passed. A pair that was open, or that the test didn't get to, has none. When a later try's opening
  or closing test passes, a pair whose two resistances differ by over 20% of the higher, up or down,
  refuses that try as a change of resistance.
- The report and the exit code are the last try's. Each earlier try gets a line before it, with the rest
  of its "No table:" line. Under that come the lines of its Windings or Sensors section that say "FAILED"
  or "bad contact", with no heading. A blank line follows them all.
